{
  "sensors": ["deck-east", "deck-west", "basement"]
}
