// The card for the order that's under way, which takes the specials' place.
import icons { Icon }
import ./meal
import ./orders/attempt { Attempt }
import ./orders/order { title_of }

pub view OrderCard(attempt: Attempt) {
  live next = attempt.order.next_dish()

  <section class="order-card">
    <h2>{title_of(attempt.order.dish)}</h2>
    <p class="score" role="status">
      <b>
        if attempt.served_in is not none { "Served in " } {attempt.moves()
          .with_noun("move", "moves")}
      </b>
      " "
      <span>
        if attempt.served_in == attempt.order.par { "At par" } else { "Par {attempt.order.par}" }
      </span>
    </p>
    <ul class="wanted" aria-label="Wanted circles">
      for i, is_ticked in attempt.ticked_off() key i {
        <li class.ticked={is_ticked}>
          "{attempt.order.wants[i]}"
          if is_ticked {
            <span class="tick" role="img" aria-label="is in the bowl">
              <Icon name={icons.check}/>
            </span>
          }
        </li>
      }
    </ul>
    <button disabled={not attempt.can_take_back()} on.click={meal.take_back()}>
      <Icon name={icons.undo_2}/>"Take back"
    </button>
    if attempt.served_in is not none {
      <button class="next" on.click={meal.start_order(@next)}>"Next: {title_of(@next)}"</button>
    }
  </section>
}
