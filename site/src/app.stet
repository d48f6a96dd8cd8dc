import ./drawing/paper { SheetDrawing }
import ./rules/sample { sample }
import ./rules/sheet { sheets }

view Page() {
  <main class="flow">
    <h1>{sample.title}</h1>
    for sheet in sheets(sample) { <SheetDrawing sheet={sheet} shows_marks={true}/> }
  </main>
}
