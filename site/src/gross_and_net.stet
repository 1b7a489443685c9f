// How much a sale has been adjusted, as the worksheet and the report both give it.
import ../../share/sheet { Sale }
import ./money { dollars, percent_of, signed }

// Two terms of a `dl`. The gross ignores each amount's sign.
pub view GrossAndNet(sale: Sale, amounts: List<Int>) {
  live gross = amounts.sum(amount => amount.abs())
  live net = amounts.sum()

  <dt>"Gross"</dt>
  <dd>"{dollars(@gross)} " <span class="muted">"({percent_of(@gross, sale.price)})"</span></dd>
  <dt>"Net"</dt>
  <dd>
    "{signed(@net)} " <span class="muted">"({percent_of(@net, sale.price, plus: "+")})"</span>
  </dd>
}
