import ./page/stage { Stage }

view Page() {
  <main>
    <Stage/>
  </main>
}
