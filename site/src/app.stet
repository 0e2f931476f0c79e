import ./views/drawing { Drawing }

view Page() {
  <div class="app dark">
    <Drawing angle={:top}/>
    <Drawing angle={:side}/>
  </div>
}
