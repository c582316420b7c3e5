import ./practice/screen { Practice }

view Page() {
  <div class="shell">
    <header><span class="brand">"Zulu Agreement Chains"</span></header>
    <main class="flow"><Practice/></main>
  </div>
}
