// Shields whose shapes are easily lost among gouttes, and what the herald says of them.
import ./drawings { Drawing }

pub const saltire = Drawing {
  picture: """
    aaabbbbbbbbbbbbbbbbbbbbbbbbbbaaa
    aaaabbbbbbbbbbbbbbbbbbbbbbbbaaaa
    aaaaabbbbbbbbbbbbbbbbbbbbbbaaaaa
    aaaaaabbbbbbbbbbbbbbbbbbbbaaaaaa
    baaaaaabbbbbbbbbbbbbbbbbbaaaaaab
    baaaaaabbbbbbbbbbbbbbbbbbaaaaaab
    bbaaaaaabbbbbbbbbbbbbbbbaaaaaabb
    bbbaaaaaabbbbbbbbbbbbbbaaaaaabbb
    bbbbaaaaaabbbbbbbbbbbbaaaaaabbbb
    bbbbbaaaaaabbbbbbbbbbaaaaaabbbbb
    bbbbbbaaaaaabbbbbbbbaaaaaabbbbbb
    bbbbbbbaaaaaabbbbbbaaaaaabbbbbbb
    bbbbbbbbaaaaaabbbbaaaaaabbbbbbbb
    bbbbbbbbbaaaaaabbaaaaaabbbbbbbbb
    bbbbbbbbbaaaaaabbaaaaaabbbbbbbbb
    bbbbbbbbbbaaaaaooaaaaabbbbbbbbbb
    bbbbbbbbbbbaaaooooaaabbbbbbbbbbb
    bbbbbbbbbbbbaooooooabbbbbbbbbbbb
    bbbbbbbbbbbbboooooobbbbbbbbbbbbb
    bbbbbbbbbbbbaaooooaabbbbbbbbbbbb
    bbbbbbbbbbbaaaaooaaaabbbbbbbbbbb
    bbbbbbbbbbaaaaaaaaaaaabbbbbbbbbb
    bbbbbbbbbaaaaaabbaaaaaabbbbbbbbb
    bbbbbbbbbaaaaaabbaaaaaabbbbbbbbb
    bbbbbbbbaaaaaabbbbaaaaaabbbbbbbb
    bbbbbbbaaaaaabbbbbbaaaaaabbbbbbb
    bbbbbbaaaaaabbbbbbbbaaaaaabbbbbb
    bbbbbaaaaaabbbbbbbbbbaaaaaabbbbb
    bbbbaaaaaabbbbbbbbbbbbaaaaaabbbb
    bbbaaaaaabbbbbbbbbbbbbbaaaaaabbb
    bbaaaaaabbbbbbbbbbbbbbbbaaaaaabb
    baaaaaabbbbbbbbbbbbbbbbbbaaaaaab
    baaaaaabbbbbbbbbbbbbbbbbbaaaaaab
    aaaaaabbbbbbbbbbbbbbbbbbbbaaaaaa
    aaaaabbbbbbbbbbbbbbbbbbbbbbaaaaa
    aaaabbbbbbbbbbbbbbbbbbbbbbbbaaaa

    """,
  speech: """
    Oyez! Oyez! Oyez! Behold these arms, thirty-two paces broad and thirty-six paces tall, lawfully borne in three coats of paint!
      Imprimis, a field Azure, in token of loyalty to whoever is winning.
      Item, a defiant saltire Argent, its arms six paces broad.
      Item, a lozenge Or of great price, six paces broad, thirteen paces from the dexter edge and fifteen paces from the top.
    So it is blazoned, and let none bear the like on pain of ridicule. God save the King!

    """,
}
