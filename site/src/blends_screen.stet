// A colorist's house blends.
import icons { Icon }
import ../../src/blends { Listed }
import ./layout { Shell }
import ./swatches { Dot, Strip }

view BlendsScreen() at "/blends" in Shell {
  live all_blends = await Server.blends.list()
  live in_use = @all_blends.filter(blend => not blend.is_retired)
  live retired = @all_blends.filter(blend => blend.is_retired)

  <title>"House blends"</title>
  <header>
    <hgroup>
      <h1>"House blends"</h1>
      <p>"In anyone else's recipe, an open blend is taken apart, and a closed one is a premix."</p>
    </hgroup>
    <a class="button primary" href="/new-blend"><Icon name={icons.plus}/>"New blend"</a>
  </header>
  if @in_use.is_empty() {
    <p class="empty">"A blend is a mix that you use again and again. You have none in use."</p>
  } else {
    <BlendCards listed={@in_use}/>
  }
  if not @retired.is_empty() {
    <section class="retired">
      <h2>"Retired"</h2>
      <BlendCards listed={@retired}/>
    </section>
  }
}

view BlendCards(listed: [Listed]) {
  <ul class="tiles">
    for blend in listed {
      <li>
        <a class="card tile" href="/blends/{blend.id}" aria-label={blend.name}>
          <span class="row">
            <Dot swatch={blend.swatch}/>
            <h3>{blend.name}</h3>
            <Visibility is_closed={blend.is_closed}/>
          </span>
          <Strip bands={blend.lines.map(line => line.band())}/>
          <small class="muted">{blend.lines.map(line => line.label.name).join(", ")}</small>
        </a>
      </li>
    }
  </ul>
}

pub view Visibility(is_closed: Bool) {
  if is_closed {
    <span class="badge primary end"><Icon name={icons.lock}/>"Closed"</span>
  } else {
    <span class="badge end"><Icon name={icons.lock_open}/>"Open"</span>
  }
}
