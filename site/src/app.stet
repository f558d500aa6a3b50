import ./views/columns { Columns }
import ./views/part { Part }
import ./views/slip { Slip }
import ./views/tuner { Tuner }

view Page() {
  <div class="desk light">
    <main class="sheet">
      <Part number={1} title="Operations against the river">
        <div class="workings">
          <div class="columns-area"><Columns/><Slip/></div>
          <div class="tuner-area"><Tuner/></div>
        </div>
      </Part>
    </main>
  </div>
}
