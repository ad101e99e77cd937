import ./views/queue_screen { QueueScreen }

view Page() {
  <div class="page">
    <header class="top"><h1>"Which Plan Gets It"</h1></header>
    <main><QueueScreen/></main>
  </div>
}
