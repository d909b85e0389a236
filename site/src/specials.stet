// The card of goals. Each is stamped once it has been met, and the stamps outlast the bowl.
import icons { Icon }
import json { Json }
import storage
import widgets/toasts
import ./meal
import ./soup/goals { Goal }

data Card { stamps: List<Goal> = [] }
Card is Json

live card = storage.slot("card", Card {})

live newly_met = Goal.all.filter(
  goal => not @card.value.stamps.has(goal) and goal.progress(meal.sitting.soup).is_complete()
)

task stamp_card {
  restart on @newly_met

  for goal in copy @newly_met {
    toasts.show("{goal.title}! Your card has been stamped.", kind: :success)
    @card.change(it => if not it.stamps.has(goal) { it.stamps.push(goal) })
  }
}

pub view Specials() {
  <section class="specials">
    <h2>"House specials"</h2>
    <ul>
      for goal in Goal.all { <Special goal={goal}/> }
    </ul>
  </section>
}

view Special(goal: Goal) {
  live progress = goal.progress(meal.sitting.soup)

  <li>
    <div><b>{goal.title}</b>" "<small>{goal.task}</small></div>
    if @card.value.stamps.has(goal) {
      <span class="stamp" role="img" aria-label="{goal.title} is done">
        <Icon name={icons.check}/>
      </span>
    } else {
      <span class="so-far">"{@progress.done.with_commas()}/{@progress.needed.with_commas()}"</span>
    }
  </li>
}
