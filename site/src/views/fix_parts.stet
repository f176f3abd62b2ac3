// The pieces that the fix panel's lists share.

pub view Part(title: Str, title_id: HtmlName? = none, children: view()) {
  <section class="part">
    <h3 id={title_id}>{title}</h3>
    children()
  </section>
}

// Without <bdi>, two names that read from right to left would swap sides of the arrow.
pub view Referral(from: Str, to: Str) {
  <bdi>{from}</bdi> " → " <bdi>{to}</bdi> " "
}

pub view Score(gained: Int, lost: Int) {
  <span class="score">
    <b data-outcome="placed">"+{gained}"</b>
    " "
    <b data-outcome="runaround" class.zero={lost == 0}>"−{lost}"</b>
  </span>
}
