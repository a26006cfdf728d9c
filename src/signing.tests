test "a recall is signed for the handheld's own signature, however an earlier build saved it" {
  keyring = Keyring { keys: Map.of_pairs([("crew steel-1", "its key")]) }
  expect keyring.reply_to_crew("steel-1", "0A1b", "\{}") == signed_reply("its key", "0a1b", "\{}")
}
