// The frame round every screen.
import icons { Icon }
import router

pub view Layout(children: view()) {
  <div class="shell">
    <header>
      <a class="brand" href="/"><Icon name={icons.utensils}/>"Cost of a Plate"</a>
      <nav>
        <a href="/" aria-current={if router.segments() != ["pantry"] { "page" }}>
          <Icon name={icons.chef_hat}/>"Recipes"
        </a>
      </nav>
    </header>
    <main class="flow">children()</main>
  </div>
}
