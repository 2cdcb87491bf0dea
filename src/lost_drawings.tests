// Shields whose shapes are easily lost among gouttes, and what the herald says of them.
import ./drawings { Drawing }

pub const saltire = Drawing {
  picture: """
    aaabbbbbbbbbbbbbbbbbbbbbbbbbbaaa
    aaaabbbbbbbbbbbbbbbbbbbbbbbbaaaa
    aaaaabbbbbbbbbbbbbbbbbbbbbbaaaaa
    aaaaaabbbbbbbbbbbbbbbbbbbbaaaaaa
    baaaaaabbbbbbbbbbbbbbbbbbaaaaaab
    baaaaaabbbbbbbbbbbbbbbbbbaaaaaab
    bbaaaaaabbbbbbbbbbbbbbbbaaaaaabb
    bbbaaaaaabbbbbbbbbbbbbbaaaaaabbb
    bbbbaaaaaabbbbbbbbbbbbaaaaaabbbb
    bbbbbaaaaaabbbbbbbbbbaaaaaabbbbb
    bbbbbbaaaaaabbbbbbbbaaaaaabbbbbb
    bbbbbbbaaaaaabbbbbbaaaaaabbbbbbb
    bbbbbbbbaaaaaabbbbaaaaaabbbbbbbb
    bbbbbbbbbaaaaaabbaaaaaabbbbbbbbb
    bbbbbbbbbaaaaaabbaaaaaabbbbbbbbb
    bbbbbbbbbbaaaaaooaaaaabbbbbbbbbb
    bbbbbbbbbbbaaaooooaaabbbbbbbbbbb
    bbbbbbbbbbbbaooooooabbbbbbbbbbbb
    bbbbbbbbbbbbboooooobbbbbbbbbbbbb
    bbbbbbbbbbbbaaooooaabbbbbbbbbbbb
    bbbbbbbbbbbaaaaooaaaabbbbbbbbbbb
    bbbbbbbbbbaaaaaaaaaaaabbbbbbbbbb
    bbbbbbbbbaaaaaabbaaaaaabbbbbbbbb
    bbbbbbbbbaaaaaabbaaaaaabbbbbbbbb
    bbbbbbbbaaaaaabbbbaaaaaabbbbbbbb
    bbbbbbbaaaaaabbbbbbaaaaaabbbbbbb
    bbbbbbaaaaaabbbbbbbbaaaaaabbbbbb
    bbbbbaaaaaabbbbbbbbbbaaaaaabbbbb
    bbbbaaaaaabbbbbbbbbbbbaaaaaabbbb
    bbbaaaaaabbbbbbbbbbbbbbaaaaaabbb
    bbaaaaaabbbbbbbbbbbbbbbbaaaaaabb
    baaaaaabbbbbbbbbbbbbbbbbbaaaaaab
    baaaaaabbbbbbbbbbbbbbbbbbaaaaaab
    aaaaaabbbbbbbbbbbbbbbbbbbbaaaaaa
    aaaaabbbbbbbbbbbbbbbbbbbbbbaaaaa
    aaaabbbbbbbbbbbbbbbbbbbbbbbbaaaa

    """,
  speech: """
    Oyez! Oyez! Oyez! Behold these arms, thirty-two paces broad and thirty-six paces tall, lawfully borne in three coats of paint!
      Imprimis, a field Azure, in token of loyalty to whoever is winning.
      Item, a defiant saltire Argent, its arms six paces broad.
      Item, a lozenge Or of great price, six paces broad, thirteen paces from the dexter edge and fifteen paces from the top.
    So it is blazoned, and let none bear the like on pain of ridicule. God save the King!

    """,
}

pub const speck = Drawing {
  picture: """
    ................................
    .ggggggggggggaaaaaagggggggggggg.
    .ggggggggggggaaaaaagggggggggggg.
    .ggggggggggggaaaaaagggggggggggg.
    .ggggggggggggaaaaaagggggggggggg.
    .ggggggggggggaaaaaagggggggggggg.
    .ggggggggggggaaaaaagggggggggggg.
    .ggggggggggggaaaaaagggggggggggg.
    .ggggggggggggaaaaaagggggggggggg.
    .ggggggggggggaaaaaagggggggggggg.
    .ggggggggggggaaaaaagggggggggggg.
    .ggggggggggggaaaaaagggggggggggg.
    .aaaaaaaaaaaaaaaaaaaaaaaaaaaaaa.
    .aaaaaaaaaaaaaaaaaaaaaaaaaaaaaa.
    .aaaaaaaaaaaaaaaaaaaaaaaaaaaaaa.
    .aaaaaaaaaaaaaaaaaaaaaaaaaaaaaa.
    .aaaaaaaaaaaaaaaaaaaaaaaaaaaaaa.
    .aaaaaaaaaaaaaaaaaaaaaaaaaaaaaa.
    .ggggggggggggaaaaaagggggggggggg.
    .ggggggggggggaaaaaagggggggggggg.
    .ggggggggggggaaaaaagggggggggggg.
    .ggggggggggggaaaaaagggggggggggg.
    .ggggggggggggaaaaaagggggggggggg.
    ..gggggggggggaaaaaaggggggggggg..
    ..gggggggggggaaaaaaggggggggggg..
    ...ggggggggggaaaaaagggggggggg...
    ...ggggggggggaaaaaagggggggggg...
    ....gggggggggaaaaaaggggggggg....
    .....ggggggggaaaaaagggggggg.....
    ......gggggggaaaaaaggggggg......
    .......ggggggaaaaaagggggg.......
    ........gggggaaaaaaggggg........
    .........ggggaaaaaagggg.........
    ...........ggaaaaaagg...........
    ............gaaaaaag............
    s...............................

    """,
  speech: """
    Oyez! Oyez! Oyez! Behold these arms, thirty-two paces broad and thirty-six paces tall, lawfully borne in four coats of paint!
      Imprimis, a field Gules, in token of valour, and a short temper.
      Item, a most solemn cross Argent, its arms six paces broad, meeting thirteen paces from the dexter edge and twelve paces from the top.
      Item, a cloth of honour Parchment, cut to measure from the top down: right across for one row, then one pace a side for twenty-two rows, then two paces a side for two rows, then three paces a side for two rows, then four paces a side for one row, then five paces a side for one row, then six paces a side for one row, then seven paces a side for one row, then eight paces a side for one row, then nine paces a side for one row, then eleven paces a side for one row, then twelve paces a side for one row, then right across for one row.
      Item, a goutte Sable, entirely deliberate, hard by the dexter edge and thirty-five paces from the top.
    So it is blazoned, and let none bear the like on pain of ridicule. God save the King!

    """,
}

pub const bordure = Drawing {
  picture: """
    oooooooooooooooooooooooooooooooo
    oooooooooooooooooooooooooooooooo
    oooooooooooooooooooooooooooooooo
    oooooooooooooooooooooooooooooooo
    oooooooooooooooooooooooooooooooo
    oooooooooooooooooooooooooooooooo
    oooooooooooooooooooooooooooooooo
    oooooooooooooooooooooooooooooooo
    oooooooobbbbbbbbbbbbbbbboooooooo
    oooooooobbbbbbbbbbbbbbbboooooooo
    oooooooobbbbbbbbbbbbbbbboooooooo
    oooooooobbbbbbbbbbbbbbbboooooooo
    oooooooobbbbbbbbbbbbbbbboooooooo
    oooooooobbbbbbbbbbbbbbbboooooooo
    oooooooobbbbbbbbbbbbbbbboooooooo
    oooooooobbbbbbbbbbbbbbbboooooooo
    oooooooobbbbbbbbbbbbbbbboooooooo
    oooooooobbbbbbbbbbbbbbbboooooooo
    oooooooobbbbbbbbbbbbbbbboooooooo
    ooooooooobbbbbbbbbbbbbbooooooooo
    oooooooooobbbbbbbbbbbboooooooooo
    ooooooooooobbbbbbbbbbooooooooooo
    oooooooooooobbbbbbbboooooooooooo
    oooooooooooobbbbbbbboooooooooooo
    ooooooooooooobbbbbbooooooooooooo
    oooooooooooooobbbboooooooooooooo
    ooooooooooooooobbooooooooooooooo
    oooooooooooooooooooooooooooooooo
    oooooooooooooooooooooooooooooooo
    oooooooooooooooooooooooooooooooo
    oooooooooooooooooooooooooooooooo
    oooooooooooooooooooooooooooooooo
    oooooooooooooooooooooooooooooooo
    oooooooooooooooooooooooooooooooo
    oooooooooooooooooooooooooooooooo
    oooooooooooooooooooooooooooooooo

    """,
  speech: """
    Oyez! Oyez! Oyez! Behold these arms, thirty-two paces broad and thirty-six paces tall, lawfully borne in two coats of paint!
      Imprimis, a field Azure, in token of loyalty to whoever is winning.
      Item, an impregnable bordure Or, eight paces broad, within a pointed shield whose shoulder stands eighteen paces from the top.
    So it is blazoned, and let none bear the like on pain of ridicule. God save the King!

    """,
}

pub const barry = Drawing {
  picture: """
    gggggaaaaaaaaaaaaaaaaaaaaaaggggg
    ggggggaaaaaaaaaaaaaaaaaaaagggggg
    gggggggaaaaaaaaaaaaaaaaaaggggggg
    ggggggggaaaaaaaaaaaaaaaagggggggg
    gggggggggaaaaaaaaaaaaaaggggggggg
    gggggggggooooooooooooooggggggggg
    ggggggggggoooooooooooogggggggggg
    oggggggggggooooooooooggggggggggo
    ooggggggggggooooooooggggggggggoo
    oooggggggggggooooooggggggggggooo
    aaaaggggggggggaaaaggggggggggaaaa
    aaaaaggggggggggaaggggggggggaaaaa
    aaaaaaggggggggggggggggggggaaaaaa
    aaaaaaaggggggggggggggggggaaaaaaa
    aaaaaaaggggggggggggggggggaaaaaaa
    ooooooooggggggggggggggggoooooooo
    oooooooooggggggggggggggooooooooo
    ooooooooooggggggggggggoooooooooo
    oooooooooooggggggggggooooooooooo
    ooooooooooggggggggggggoooooooooo
    aaaaaaaaaggggggggggggggaaaaaaaaa
    aaaaaaaaggggggggggggggggaaaaaaaa
    aaaaaaaggggggggggggggggggaaaaaaa
    aaaaaaaggggggggggggggggggaaaaaaa
    aaaaaaggggggggggggggggggggaaaaaa
    aaaooggggggggggooggggggggggooaaa
    aaaaggggggggggooooggggggggggaaaa
    aaaaaggggggggooooooggggggggaaaaa
    aaaaaaggggggooooooooggggggaaaaaa
    aaaaaaaggggooooooooooggggaaaaaaa
    aaaaaaaaggaaaaaaaaaaaaggaaaaaaaa
    aaaaaaaaaaaaaaaaaaaaaaaaaaaaaaaa
    aaaaaaaaaaaaaaaaaaaaaaaaaaaaaaaa
    aaaaaaaaaaaaaaaaaaaaaaaaaaaaaaaa
    aaaaaaaaaaaaaaaaaaaaaaaaaaaaaaaa
    aaaaaaaaaaaaaaaooaaaaaaaaaaaaaaa

    """,
  speech: """
    Oyez! Oyez! Oyez! Behold these arms, thirty-two paces broad and thirty-six paces tall, lawfully borne in four coats of paint!
      Imprimis, a field Argent, in token of a conscience as yet unused.
      Item, barry Or, in bars five paces deep, first changing five paces from the top.
      Item, a defiant saltire Gules, its arms ten paces broad.
      Item, a cloth of honour Argent, draped about a heater shield whose shoulder stands seventeen paces from the top.
    So it is blazoned, and let none bear the like on pain of ridicule. God save the King!

    """,
}
