test "the first head is found at any place in a block, or after the last block" {
  heads = Heads(prefixed.with_added(["d.1".bytes]))
  head = each("ghp_", "github_", "eyJ", "bEARER", "d.1")
  near_misses = "sk-x beans git ghp ".repeat(6).bytes
  for at in 0..100 {
    expect heads.find(near_misses[..at]) == at
    expect heads.find(concat([near_misses[..at], head])) == at
    expect heads.find(concat([near_misses[..at], head, head, near_misses])) == at
  }
}
