import ./views/sets { SetList }

view Page() {
  <main class="flow">
    <h1>"Barbell Plate Sequence"</h1>
    <SetList/>
  </main>
}
