import ./views/columns { Columns }
import ./views/part { Part }
import ./views/tuner { Tuner }

view Page() {
  <div class="light">
    <main class="sheet">
      <Part number={1} title="Operations against the river">
        <div class="workings">
          <div class="columns-area"><Columns/></div>
          <div class="tuner-area"><Tuner/></div>
        </div>
      </Part>
    </main>
  </div>
}
