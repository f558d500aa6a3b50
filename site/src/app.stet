import ./views/columns { Columns }
import ./views/part { Part }

view Page() {
  <div class="light">
    <main class="sheet">
      <Part number={1} title="Operations against the river"><Columns/></Part>
    </main>
  </div>
}
