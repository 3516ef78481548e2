import ./views/practice { Practice }

view Page() {
  <div class="page">
    <header>
      <p class="name">
        <img src="/icon.svg" alt="" width="30" height="30"/>"Making the Units Cancel"
      </p>
    </header>
    <main><Practice/></main>
    <footer>"For practice only. Every medicine, dose and patient here is invented."</footer>
  </div>
}
