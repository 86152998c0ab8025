import ../wording { signed_dollars }

// A rise or a fall. In plain text, a browser may break the line after its sign.
pub view Amount(cents: Int) {
  <bdi class="amount">{signed_dollars(cents)}</bdi>
}
