// The dialog in which a puzzle is chosen.
import icons { Icon }
import widgets/dialog
import ../puzzles/book
import ../puzzles/docket { Docket }
import ../puzzles/place { Place }
import ../rules/chart
import ./ledger
import ./session/game
import ./session/shelf
import ./swatch { Rating }

pub view OrderBook(on.close) {
  var unfinished_jobs = shelf.unfinished_jobs()

  fn choose(place: Place) {
    shelf.go_to(place)
    on.close()
  }

  <dialog.Dialog aria-label="The order book" class="order-book" on.close={on.close()}>
    <header>
      <h2>"The order book"</h2>
      <button class="ghost icon" aria-label="Close" on.click={on.close()}>
        <Icon name={icons.x}/>
      </button>
    </header>
    <ol>
      for index, docket in book.dockets key index {
        <li>
          <button
            class="plain docket"
            aria-current={game.place == :docket(index)}
            on.click={choose(:docket(index))}
          >
            <Sample docket={docket}/>
            <span>"{index + 1}. {docket.title}"</span>
            <Rating stars={ledger.stars_of(docket.title)}/>
          </button>
        </li>
      }
    </ol>
    <footer class="row">
      <button on.click={choose(:open_works)}>"Visit the open works"</button>
      <button on.click={choose(shelf.any_odd_job())}>"Take an odd job"</button>
      for number in @unfinished_jobs {
        <button on.click={choose(:odd_job(number))}>"Back to Odd Job {number}"</button>
      }
    </footer>
  </dialog.Dialog>
}

// A scrap of cloth with the stripes of all a docket's orders.
view Sample(docket: Docket) {
  stripes = docket.orders.flat_map(order => chart.liquids(order else ""))

  <span class="sample">
    for i, stripe in stripes key i { <span class="liquid-{stripe.name}"></span> }
  </span>
}
