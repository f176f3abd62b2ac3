// The pieces that the fix panel's lists share.
import ../right_to_left { Isolated }

pub view Part(title: Str, title_id: HtmlName? = none, children: view()) {
  <section class="part">
    <h3 id={title_id}>{title}</h3>
    children()
  </section>
}

pub view Referral(from: Str, to: Str) {
  <Isolated name={from}/> " → " <Isolated name={to}/> " "
}

pub view Score(gained: Int, lost: Int) {
  <span class="score">
    <b data-outcome="placed">"+{gained}"</b>
    " "
    <b data-outcome="runaround" class.zero={lost == 0}>"−{lost}"</b>
  </span>
}
