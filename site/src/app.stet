import ./views/rundown { Rundown }

view Page() {
  <div class="app dark">
    <main>
      <Rundown/>
    </main>
  </div>
}
