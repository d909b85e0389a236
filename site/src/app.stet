import icons { Icon }
import widgets/shortcuts
import widgets/toasts
import ./bowl_view { Bowl }
import ./help { Help }
import ./meal
import ./menu { Menu }
import ./order_card { OrderCard }
import ./orders/placing { still_bowl }
import ./rules/slick { Slick }
import ./sound
import ./soup/fresh { fresh_bowl }
import ./soup/receipt { Receipt }
import ./soup/sitting { Sitting }
import ./soup/soup { Soup }
import ./specials { Specials }
import ./toolbox { Toolbox }

// No handler goes around `Soup.tick` and its claims, except to set out a new bowl.
claim never uses Slick.begin_tick except [Soup.tick]
claim never uses Slick.join except [Soup.tick]
claim never uses Slick.divide except [Soup.tick]
claim never uses Slick.top_up except [Soup.tick]
claim never uses Slick.pour except [Soup.tick, fresh_bowl, still_bowl]
claim never uses Soup.add_piece except [Soup.tick, fresh_bowl]

// A Sitting's bowls always match its receipt, so only these can change what's in them.
claim never uses Receipt.new except [
  Sitting.new,
  Sitting.tick,
  Sitting.start_fresh,
  Sitting.bring_back_last,
]

view Page() {
  var shows_help = false
  var shows_menu = false
  var listener = shortcuts.Listener()

  fn obey(event: KeyEvent) {
    shortcut = @listener.press(event, help.commands) else return
    match shortcut {
      :choose(tool) => meal.choose(tool)
      :swirl => meal.swirl()
      :take_back => meal.take_back()
      :help => @shows_help = true
    }
  }

  <main class="counter dark" class.ordering={meal.has_order} on.keydown={obey(event)}>
    <header>
      <h1>"Circles " <span><em>"on the"</em> " Soup"</span></h1>
      <p>"Herd the oil into one great lens, or slice it into hundreds. It never goes cold."</p>
    </header>
    <Toolbox/>
    <Bowl/>
    <aside>
      <Tally/>
      if meal.sitting.attempt is some(attempt) {
        <OrderCard attempt={attempt}/>
      } else {
        <Specials/>
      }
      <div class="actions">
        <button on.click={meal.swirl()}><Icon name={icons.shell}/>"Swirl"</button>
        if meal.has_order {
          <button on.click={meal.start_again()}>
            <Icon name={icons.rotate_ccw}/>"Start again"
          </button>
        } else {
          <button on.click={meal.start_fresh()}><Icon name={icons.soup}/>"Fresh bowl"</button>
        }
        <button class="whole-row" on.click={@shows_menu = true}>
          <Icon name={icons.clipboard_list}/>"Orders"
        </button>
        if meal.has_order {
          <button class="whole-row" on.click={meal.leave_order()}>
            <Icon name={icons.soup}/>"Back to my bowl"
          </button>
        }
        <button aria-pressed={sound.is_on} on.click={sound.toggle()}>
          <Icon name={if sound.is_on { icons.volume_2 } else { icons.volume_x }}/>"Sound"
        </button>
        <button on.click={@shows_help = true}><Icon name={icons.info}/>"Help"</button>
      </div>
    </aside>
    if @shows_help { <Help on.close={@shows_help = false}/> }
    if @shows_menu { <Menu on.close={@shows_menu = false}/> }
    <toasts.ToastList/>
  </main>
}

view Tally() {
  live circles = meal.sitting.shown().slick.drops.size
  live largest = meal.sitting.shown().slick.largest()
  live total = meal.sitting.shown().slick.poured

  <dl class="tally">
    <div><dt>"Circles"</dt><dd>{@circles}</dd></div>
    <div><dt>"Units of oil"</dt><dd>{@total.with_commas()}</dd></div>
    <div><dt>"In the largest"</dt><dd>{@largest.with_commas()}</dd></div>
  </dl>
}
