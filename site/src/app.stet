import ./views/temple { Temple }

view Page() {
  <div class="page">
    <header class="masthead"><h1>"Three Sphinxes, " <em>"Two Words"</em></h1></header>
    <main><Temple/></main>
  </div>
}
