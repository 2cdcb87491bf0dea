// Shields that other hands have drawn, and what the herald says of them.

// The flags are the options that it's compressed and recited with.
pub data Drawing { is_bespoke: Bool = false, is_brief: Bool = false, picture: Text, speech: Text }

// ## Cut cloths, patterns and billets

pub const austria = Drawing {
  is_bespoke: true,
  picture: """
    ................................
    .gggggggggggggggggggggggggggggg.
    .gggggggggggggggggggggggggggggg.
    .gggggggggggggggggggggggggggggg.
    .gggggggggggggggggggggggggggggg.
    ....ggggggggggggggggggggggggggg.
    ....ggggggggggggggggggggggggggg.
    .gggggggggggggggggggggggggggggg.
    .gggggggggggggggggggggggggggggg.
    .gggggggggggggggggggggggggggggg.
    .gggggggggggggggggggggggggggggg.
    .gggggggggggggggggggggggggggggg.
    .aaaaaaaaaaaaaaaaaaaaaaaaaaaaaa.
    .aaaaaaaaaaaaaaaaaaaaaaaaaaaaaa.
    .aaaaaaaaaaaaaaaaaaaaaaaaaaaaaa.
    .aaaaaaaaaaaaaaaaaaaaaaaaaaaaaa.
    .aaaaaaaaaaaaaaaaaaaaaaaaaaaaaa.
    .aaaaaaaaaaaaaaaaaaaaaaaaaaaaaa.
    .aaaaaaaaaaaaaaaaaaaaaaaaaaaaaa.
    .aaaaaaaaaaaaaaaaaaaaaaaaaaaaaa.
    .aaaaaaaaaaaaaaaaaaaaaaaaaaaaaa.
    ..gggggggggggggggggggggggggggg..
    ..gggggggggggggggggggggggggggg..
    ..gggggggggggggggggggggggggggg..
    ...gggggggggggggggggggggggggg...
    ...gggggggggggggggggggggggggg...
    ....gggggggggggggggggggggggg....
    .....gggggggggggggggggggggg.....
    .....gggggggggggggggggggggg.....
    ......gggggggggggggggggggg......
    .......gggggggggggggggggg.......
    ........gggggggggggggggg........
    ..........gggggggggggg..........
    ............gggggggg............
    ..............gggg..............
    ................................

    """,
  speech: """
    Oyez! Oyez! Oyez! Behold these arms, thirty-two paces broad and thirty-six paces tall, lawfully borne in three coats of paint!
      Imprimis, a field Gules, in token of valour, and a short temper.
      Item, a most honourable fess Argent, nine paces deep, twelve paces from the top.
      Item, a cloth of honour Parchment, cut to measure from the top down: right across for one row, then one pace a side for four rows, then four paces dexter and one pace sinister for two rows, then one pace a side for fourteen rows, then two paces a side for three rows, then three paces a side for two rows, then four paces a side for one row, then five paces a side for two rows, then six paces a side for one row, then seven paces a side for one row, then eight paces a side for one row, then ten paces a side for one row, then twelve paces a side for one row, then fourteen paces a side for one row, then right across for one row.
    So it is blazoned, and let none bear the like on pain of ridicule. God save the King!

    """,
}

pub const chequy = Drawing {
  is_bespoke: true,
  picture: """
    oobbbboooobbbboooobbbboooobbbboo
    oobbbboooobbbboooobbbboooobbbboo
    oobbbboooobbbboooobbbboooobbbboo
    oobbbboooobbbboooobbbboooobbbboo
    oobbbboooobbbboooobbbboooobbbboo
    bboooobbbboooobbbboooobbbboooobb
    bboooobbbboooobbbboooobbbboooobb
    bboooobbbboooobbbboooobbbboooobb
    bboooobbbboooggggggooobbbboooobb
    bboooobbbboooggggggooobbbboooobb
    oobbbboooobbbggggggbbboooobbbboo
    oobbbboooobbbggggggbbboooobbbboo
    oobbbboooobbbggggggbbboooobbbboo
    oobbbboooobbbggggggbbboooobbbboo
    oobbbboooobbbggggggbbboooobbbboo
    bboooobbbboooggggggooobbbboooobb
    bboooobbbboooggggggooobbbboooobb
    bboooobbbboooggggggooobbbboooobb
    bboooobbbboooggggggooobbbboooobb
    bboooobbbboooobbbboooobbbboooobb
    oobbbboooobbbboooobbbboooobbbboo
    .obbbboooobbbboooobbbboooobbbbo.
    .obbbboooobbbboooobbbboooobbbbo.
    .obbbboooobbbboooobbbboooobbbbo.
    ..bbbboooobbbboooobbbboooobbbb..
    ...ooobbbboooobbbboooobbbbooo...
    ....oobbbboooobbbboooobbbboo....
    ....oobbbboooobbbboooobbbboo....
    .....obbbboooobbbboooobbbbo.....
    .......bbboooobbbboooobbb.......
    ........oobbbboooobbbboo........
    .........obbbboooobbbbo.........
    ..........bbbboooobbbb..........
    ............bboooobb............
    .............boooob.............
    ...............bb...............

    """,
  speech: """
    Oyez! Oyez! Oyez! Behold these arms, thirty-two paces broad and thirty-six paces tall, lawfully borne in four coats of paint!
      Imprimis, a field Or, in token of wealth beyond counting.
      Item, chequy Azure, in checks four paces broad and five paces deep, first changing two paces from the dexter edge and five paces from the top.
      Item, a billet Gules, long overdue, six paces broad and eleven paces deep, thirteen paces from the dexter edge and eight paces from the top.
      Item, a cloth of honour Parchment, draped about a heater shield whose shoulder stands eighteen paces from the top.
    So it is blazoned, and let none bear the like on pain of ridicule. God save the King!

    """,
}

pub const grey = Drawing {
  is_bespoke: true,
  picture: """
    aaaaaaaaaaaaaaaaaaaaaaaaaaaaaaaa
    aaaaaaaaaaaaaaaaaaaaaaaaaaaaaaaa
    aaaaggggaaaaaaggggaaaaaaggggaaaa
    aaaggggggaaaaggggggaaaaggggggaaa
    aaggggggggaaggggggggaaggggggggaa
    aaggggggggaaggggggggaaggggggggaa
    bbggggggggbbggggggggbbggggggggbb
    bbggggggggbbggggggggbbggggggggbb
    bbbggggggbbbbggggggbbbbggggggbbb
    bbbbggggbbbbbbggggbbbbbbggggbbbb
    bbbbbbbbbbbbbbbbbbbbbbbbbbbbbbbb
    bbbbbbbbbbbbbbbbbbbbbbbbbbbbbbbb
    aaaaaaaaaaaaaaaaaaaaaaaaaaaaaaaa
    aaaaaaaaaaaaaaaaaaaaaaaaaaaaaaaa
    aaaaaaaaaaaaaaaaaaaaaaaaaaaaaaaa
    aaaaaaaaaaaaaaaaaaaaaaaaaaaaaaaa
    aaaaaaaaaaaaaaaaaaaaaaaaaaaaaaaa
    aaaaaaaaaaaaaaaaaaaaaaaaaaaaaaaa
    bbbbbbbbbbbbbbbbbbbbbbbbbbbbbbbb
    bbbbbbbbbbbbbbbbbbbbbbbbbbbbbbbb
    bbbbbbbbbbbbbbbbbbbbbbbbbbbbbbbb
    bbbbbbbbbbbbbbbbbbbbbbbbbbbbbbbb
    bbbbbbbbbbbbbbbbbbbbbbbbbbbbbbbb
    bbbbbbbbbbbbbbbbbbbbbbbbbbbbbbbb
    aaaaaaaaaaaaaaaaaaaaaaaaaaaaaaaa
    aaaaaaaaaaaaaaaaaaaaaaaaaaaaaaaa
    aaaaaaaaaaaaaaaaaaaaaaaaaaaaaaaa
    aaaaaaaaaaaaaaaaaaaaaaaaaaaaaaaa
    aaaaaaaaaaaaaaaaaaaaaaaaaaaaaaaa
    aaaaaaaaaaaaaaaaaaaaaaaaaaaaaaaa
    bbbbbbbbbbbbbbbbbbbbbbbbbbbbbbbb
    bbbbbbbbbbbbbbbbbbbbbbbbbbbbbbbb
    bbbbbbbbbbbbbbbbbbbbbbbbbbbbbbbb
    bbbbbbbbbbbbbbbbbbbbbbbbbbbbbbbb
    bbbbbbbbbbbbbbbbbbbbbbbbbbbbbbbb
    bbbbbbbbbbbbbbbbbbbbbbbbbbbbbbbb

    """,
  speech: """
    Oyez! Oyez! Oyez! Behold these arms, thirty-two paces broad and thirty-six paces tall, lawfully borne in five coats of paint!
      Imprimis, a field Argent, in token of a conscience as yet unused.
      Item, barry Azure, in bars six paces deep, first changing six paces from the top.
      Item, a roundel Gules, which the learned call a torteau, eight paces broad, two paces from the dexter edge and two paces from the top.
      Item, a roundel Gules, which the learned call a torteau, eight paces broad, twelve paces from the dexter edge and two paces from the top.
      Item, a roundel Gules, which the learned call a torteau, eight paces broad, twenty-two paces from the dexter edge and two paces from the top.
    So it is blazoned, and let none bear the like on pain of ridicule. God save the King!

    """,
}

pub const aragon = Drawing {
  is_bespoke: true,
  picture: """
    sssssssssssssssssssssssssss
    soogggooogggooogggooogggoos
    soogggooogggooogggooogggoos
    soogggooogggooogggooogggoos
    soogggooogggooogggooogggoos
    soogggooogggooogggooogggoos
    soogggooogggooogggooogggoos
    soogggooogggooogggooogggoos
    soogggooogggooogggooogggoos
    soogggooogggooogggooogggoos
    soogggooogggooogggooogggoos
    soogggooogggooogggooogggoos
    soogggooogggooogggooogggoos
    soogggooogggooogggooogggoos
    soogggooogggooogggooogggoos
    soogggooogggooogggooogggoos
    soogggooogggooogggooogggoos
    soogggooogggooogggooogggoos
    .sogggooogggooogggooogggos.
    .sogggooogggooogggooogggos.
    ..sgggooogggooogggooogggs..
    ..sgggooogggooogggooogggs..
    ...sggooogggooogggoooggs...
    ...sggooogggooogggoooggs...
    ....sgooogggooogggooogs....
    .....sooogggooogggooos.....
    ......soogggooogggoos......
    .......ssgggooogggss.......
    .........sssooosss.........
    ............sss............

    """,
  speech: """
    Oyez! Oyez! Oyez! Behold these arms, twenty-seven paces broad and thirty paces tall, lawfully borne in four coats of paint!
      Imprimis, a field Or, in token of wealth beyond counting.
      Item, paly Gules, in pallets three paces broad, first changing three paces from the dexter edge.
      Item, a cloth of honour Sable, cut to measure from the top down: right across for one row, then one pace a side for seventeen rows, then two paces a side for two rows, then three paces a side for two rows, then four paces a side for two rows, then five paces a side for one row, then six paces a side for one row, then seven paces a side for one row, then nine paces a side for one row, then twelve paces a side for one row, then right across for one row.
      Item, a cloth of honour Parchment, cut to measure from the top down: no paces a side for eighteen rows, then one pace a side for two rows, then two paces a side for two rows, then three paces a side for two rows, then four paces a side for one row, then five paces a side for one row, then six paces a side for one row, then seven paces a side for one row, then nine paces a side for one row, then twelve paces a side for one row.
    So it is blazoned, and let none bear the like on pain of ridicule. God save the King!

    """,
}

// ## Like charges

pub const courtenay = Drawing {
  is_brief: true,
  picture: """
    oooooooooooooooooooooooooooooooo
    oooooooooooooooooooooooooooooooo
    oooooooooooooooooooooooooooooooo
    oooooooooooooooooooooooooooooooo
    ooooooggggooooooooooooggggoooooo
    oooooggggggooooooooooggggggooooo
    ooooggggggggooooooooggggggggoooo
    ooooggggggggooooooooggggggggoooo
    ooooggggggggooooooooggggggggoooo
    ooooggggggggooooooooggggggggoooo
    oooooggggggooooooooooggggggooooo
    ooooooggggooooooooooooggggoooooo
    oooooooooooooooooooooooooooooooo
    oooooooooooooooooooooooooooooooo
    oooooooooooooooooooooooooooooooo
    oooooooooooooooooooooooooooooooo
    oooooooooooooooooooooooooooooooo
    oooooooooooooooooooooooooooooooo
    oooooooooooooooooooooooooooooooo
    ooooooooooooooggggoooooooooooooo
    oooooooooooooggggggooooooooooooo
    .oooooooooooggggggggooooooooooo.
    .oooooooooooggggggggooooooooooo.
    .oooooooooooggggggggooooooooooo.
    ..ooooooooooggggggggoooooooooo..
    ...ooooooooooggggggoooooooooo...
    ....ooooooooooggggoooooooooo....
    ....oooooooooooooooooooooooo....
    .....oooooooooooooooooooooo.....
    .......oooooooooooooooooo.......
    ........oooooooooooooooo........
    .........oooooooooooooo.........
    ..........oooooooooooo..........
    ............oooooooo............
    .............oooooo.............
    ...............oo...............

    """,
  speech: """
    Oyez! Oyez! Oyez! Behold these arms, thirty-two paces broad and thirty-six paces tall, lawfully borne in five coats of paint!
      Imprimis, a field Or, in token of wealth beyond counting.
      Item, a cloth of honour Parchment, draped about a heater shield whose shoulder stands eighteen paces from the top.
      Item, three roundels Gules, each eight paces broad: the first four paces from the dexter edge and four paces from the top; the next twenty paces from the dexter edge and four paces from the top; the next twelve paces from the dexter edge and nineteen paces from the top.
    So it is blazoned, and let none bear the like on pain of ridicule. God save the King!

    """,
}

pub const billets = Drawing {
  is_bespoke: true,
  is_brief: true,
  picture: """
    bbbbbbbbbbbbbbbbbbbbbbbb
    bbbbbbbbbbbbbbbbbbbbbbbb
    bbbboooobbbbbbbboooobbbb
    bbbboooobbbbbbbboooobbbb
    bbbboooobbbbbbbboooobbbb
    bbbboooobbbbbbbboooobbbb
    bbbboooobbbbbbbboooobbbb
    bbbboooobbbbbbbboooobbbb
    bbbbbbbbbbbbbbbbbbbbbbbb
    bbbbbbbbbbbbbbbbbbbbbbbb
    aaaaaaaaaaaaaaaaaaaaaaaa
    aaaaaaaaaaaaaaaaaaaaaaaa
    aaaaaaaaaaaaaaaaaaaaaaaa
    aaaaaaaaaaaaaaaaaaaaaaaa
    bbbbbbbbbbbbbbbbbbbbbbbb
    bbbbbbbbbbbbbbbbbbbbbbbb
    .bbbbbbbbboooobbbbbbbbb.
    .bbbbbbbbboooobbbbbbbbb.
    .bbbbbbbbboooobbbbbbbbb.
    ..bbbbbbbboooobbbbbbbb..
    ..bbbbbbbboooobbbbbbbb..
    ...bbbbbbboooobbbbbbb...
    ....bbbbbbbbbbbbbbbb....
    .....bbbbbbbbbbbbbb.....
    ......bbbbbbbbbbbb......
    ........bbbbbbbb........
    ..........bbbb..........

    """,
  speech: """
    Oyez! Oyez! Oyez! Behold these arms, twenty-four paces broad and twenty-seven paces tall, lawfully borne in six coats of paint!
      Imprimis, a field Azure, in token of loyalty to whoever is winning.
      Item, a trusty bar Argent, four paces deep, ten paces from the top.
      Item, three billets Or, each four paces broad and six paces deep: the first four paces from the dexter edge and two paces from the top; the next sixteen paces from the dexter edge and two paces from the top; the next ten paces from the dexter edge and sixteen paces from the top.
      Item, a cloth of honour Parchment, cut to measure from the top down: no paces a side for sixteen rows, then one pace a side for three rows, then two paces a side for two rows, then three paces a side for one row, then four paces a side for one row, then five paces a side for one row, then six paces a side for one row, then eight paces a side for one row, then ten paces a side for one row.
    So it is blazoned, and let none bear the like on pain of ridicule. God save the King!

    """,
}

pub const lozenges = Drawing {
  is_brief: true,
  picture: """
    aaaaaaaaaaaaaaaaaaaaaaaaaaaaaaaa
    aaaaaaaaaaaaaaaaaaaaaaaaaaaaaaaa
    aaaaaaacaaaaaaaaaaaaaaaacaaaaaaa
    aaaaaacccaaaaaaaaaaaaaacccaaaaaa
    aaaaacccccaaaaaaaaaaaacccccaaaaa
    aaaacccccccaaaaaaaaaacccccccaaaa
    aaacccccccccaaaaaaaacccccccccaaa
    aaaacccccccaaaaaaaaaacccccccaaaa
    aaaaacccccaaaaaaaaaaaacccccaaaaa
    aaaaaacccaaaaaaaaaaaaaacccaaaaaa
    aaaaaaacaaaaaaaaaaaaaaaacaaaaaaa
    aaaaaaaaaaaaaaaaaaaaaaaaaaaaaaaa
    aaaaaaaaaaaaaaaaaaaaaaaaaaaaaaaa
    aaaaaaaaaaaaaaaaaaaaaaaaaaaaaaaa
    aaaaaaaaaaaaaaaaaaaaaaaaaaaaaaaa
    aaaaaaaaaaaaaaaaaaaaaaaaaaaaaaaa
    aaaaaaaaaaaaaaaacaaaaaaaaaaaaaaa
    aaaaaaaaaaaaaaacccaaaaaaaaaaaaaa
    aaaaaaaaaaaaaacccccaaaaaaaaaaaaa
    aaaaaaaaaaaaacccccccaaaaaaaaaaaa
    aaaaaaaaaaaacccccccccaaaaaaaaaaa
    aaaaaaaaaaacccccccccccaaaaaaaaaa
    aaaaaaaaaacccccccccccccaaaaaaaaa
    aaaaaaaaaaacccccccccccaaaaaaaaaa
    aaaaaaaaaaaacccccccccaaaaaaaaaaa
    aaaaaaaaaaaaacccccccaaaaaaaaaaaa
    aaaaaaaaaaaaaacccccaaaaaaaaaaaaa
    aaaaaaaaaaaaaaacccaaaaaaaaaaaaaa
    aaaaaaaaaaaaaaaacaaaaaaaaaaaaaaa
    aaaaaaaaaaaaaaaaaaaaaaaaaaaaaaaa
    aaaaaaaaaaaaaaaaaaaaaaaaaaaaaaaa
    aaaaaaaaaaaaaaaaaaaaaaaaaaaaaaaa

    """,
  speech: """
    Oyez! Oyez! Oyez! Behold these arms, thirty-two paces broad and thirty-two paces tall, lawfully borne in four coats of paint!
      Imprimis, a field Argent, in token of a conscience as yet unused.
      Item, two lozenges Bleu Celeste, each nine paces broad: the first three paces from the dexter edge and two paces from the top; the next twenty paces from the dexter edge and two paces from the top.
      Item, a lozenge Bleu Celeste of great price, thirteen paces broad, ten paces from the dexter edge and sixteen paces from the top.
    So it is blazoned, and let none bear the like on pain of ridicule. God save the King!

    """,
}

// ## Shapes that are easily lost among gouttes

pub const saltire = Drawing {
  picture: """
    aaabbbbbbbbbbbbbbbbbbbbbbbbbbaaa
    aaaabbbbbbbbbbbbbbbbbbbbbbbbaaaa
    aaaaabbbbbbbbbbbbbbbbbbbbbbaaaaa
    aaaaaabbbbbbbbbbbbbbbbbbbbaaaaaa
    baaaaaabbbbbbbbbbbbbbbbbbaaaaaab
    baaaaaabbbbbbbbbbbbbbbbbbaaaaaab
    bbaaaaaabbbbbbbbbbbbbbbbaaaaaabb
    bbbaaaaaabbbbbbbbbbbbbbaaaaaabbb
    bbbbaaaaaabbbbbbbbbbbbaaaaaabbbb
    bbbbbaaaaaabbbbbbbbbbaaaaaabbbbb
    bbbbbbaaaaaabbbbbbbbaaaaaabbbbbb
    bbbbbbbaaaaaabbbbbbaaaaaabbbbbbb
    bbbbbbbbaaaaaabbbbaaaaaabbbbbbbb
    bbbbbbbbbaaaaaabbaaaaaabbbbbbbbb
    bbbbbbbbbaaaaaabbaaaaaabbbbbbbbb
    bbbbbbbbbbaaaaaooaaaaabbbbbbbbbb
    bbbbbbbbbbbaaaooooaaabbbbbbbbbbb
    bbbbbbbbbbbbaooooooabbbbbbbbbbbb
    bbbbbbbbbbbbboooooobbbbbbbbbbbbb
    bbbbbbbbbbbbaaooooaabbbbbbbbbbbb
    bbbbbbbbbbbaaaaooaaaabbbbbbbbbbb
    bbbbbbbbbbaaaaaaaaaaaabbbbbbbbbb
    bbbbbbbbbaaaaaabbaaaaaabbbbbbbbb
    bbbbbbbbbaaaaaabbaaaaaabbbbbbbbb
    bbbbbbbbaaaaaabbbbaaaaaabbbbbbbb
    bbbbbbbaaaaaabbbbbbaaaaaabbbbbbb
    bbbbbbaaaaaabbbbbbbbaaaaaabbbbbb
    bbbbbaaaaaabbbbbbbbbbaaaaaabbbbb
    bbbbaaaaaabbbbbbbbbbbbaaaaaabbbb
    bbbaaaaaabbbbbbbbbbbbbbaaaaaabbb
    bbaaaaaabbbbbbbbbbbbbbbbaaaaaabb
    baaaaaabbbbbbbbbbbbbbbbbbaaaaaab
    baaaaaabbbbbbbbbbbbbbbbbbaaaaaab
    aaaaaabbbbbbbbbbbbbbbbbbbbaaaaaa
    aaaaabbbbbbbbbbbbbbbbbbbbbbaaaaa
    aaaabbbbbbbbbbbbbbbbbbbbbbbbaaaa

    """,
  speech: """
    Oyez! Oyez! Oyez! Behold these arms, thirty-two paces broad and thirty-six paces tall, lawfully borne in three coats of paint!
      Imprimis, a field Azure, in token of loyalty to whoever is winning.
      Item, a defiant saltire Argent, its arms six paces broad.
      Item, a lozenge Or of great price, six paces broad, thirteen paces from the dexter edge and fifteen paces from the top.
    So it is blazoned, and let none bear the like on pain of ridicule. God save the King!

    """,
}

pub const speck = Drawing {
  is_bespoke: true,
  picture: """
    ................................
    .ggggggggggggaaaaaagggggggggggg.
    .ggggggggggggaaaaaagggggggggggg.
    .ggggggggggggaaaaaagggggggggggg.
    .ggggggggggggaaaaaagggggggggggg.
    .ggggggggggggaaaaaagggggggggggg.
    .ggggggggggggaaaaaagggggggggggg.
    .ggggggggggggaaaaaagggggggggggg.
    .ggggggggggggaaaaaagggggggggggg.
    .ggggggggggggaaaaaagggggggggggg.
    .ggggggggggggaaaaaagggggggggggg.
    .ggggggggggggaaaaaagggggggggggg.
    .aaaaaaaaaaaaaaaaaaaaaaaaaaaaaa.
    .aaaaaaaaaaaaaaaaaaaaaaaaaaaaaa.
    .aaaaaaaaaaaaaaaaaaaaaaaaaaaaaa.
    .aaaaaaaaaaaaaaaaaaaaaaaaaaaaaa.
    .aaaaaaaaaaaaaaaaaaaaaaaaaaaaaa.
    .aaaaaaaaaaaaaaaaaaaaaaaaaaaaaa.
    .ggggggggggggaaaaaagggggggggggg.
    .ggggggggggggaaaaaagggggggggggg.
    .ggggggggggggaaaaaagggggggggggg.
    .ggggggggggggaaaaaagggggggggggg.
    .ggggggggggggaaaaaagggggggggggg.
    ..gggggggggggaaaaaaggggggggggg..
    ..gggggggggggaaaaaaggggggggggg..
    ...ggggggggggaaaaaagggggggggg...
    ...ggggggggggaaaaaagggggggggg...
    ....gggggggggaaaaaaggggggggg....
    .....ggggggggaaaaaagggggggg.....
    ......gggggggaaaaaaggggggg......
    .......ggggggaaaaaagggggg.......
    ........gggggaaaaaaggggg........
    .........ggggaaaaaagggg.........
    ...........ggaaaaaagg...........
    ............gaaaaaag............
    s...............................

    """,
  speech: """
    Oyez! Oyez! Oyez! Behold these arms, thirty-two paces broad and thirty-six paces tall, lawfully borne in four coats of paint!
      Imprimis, a field Gules, in token of valour, and a short temper.
      Item, a most solemn cross Argent, its arms six paces broad, meeting thirteen paces from the dexter edge and twelve paces from the top.
      Item, a cloth of honour Parchment, cut to measure from the top down: right across for one row, then one pace a side for twenty-two rows, then two paces a side for two rows, then three paces a side for two rows, then four paces a side for one row, then five paces a side for one row, then six paces a side for one row, then seven paces a side for one row, then eight paces a side for one row, then nine paces a side for one row, then eleven paces a side for one row, then twelve paces a side for one row, then right across for one row.
      Item, a goutte Sable, entirely deliberate, hard by the dexter edge and thirty-five paces from the top.
    So it is blazoned, and let none bear the like on pain of ridicule. God save the King!

    """,
}

pub const bordure = Drawing {
  picture: """
    oooooooooooooooooooooooooooooooo
    oooooooooooooooooooooooooooooooo
    oooooooooooooooooooooooooooooooo
    oooooooooooooooooooooooooooooooo
    oooooooooooooooooooooooooooooooo
    oooooooooooooooooooooooooooooooo
    oooooooooooooooooooooooooooooooo
    oooooooooooooooooooooooooooooooo
    oooooooobbbbbbbbbbbbbbbboooooooo
    oooooooobbbbbbbbbbbbbbbboooooooo
    oooooooobbbbbbbbbbbbbbbboooooooo
    oooooooobbbbbbbbbbbbbbbboooooooo
    oooooooobbbbbbbbbbbbbbbboooooooo
    oooooooobbbbbbbbbbbbbbbboooooooo
    oooooooobbbbbbbbbbbbbbbboooooooo
    oooooooobbbbbbbbbbbbbbbboooooooo
    oooooooobbbbbbbbbbbbbbbboooooooo
    oooooooobbbbbbbbbbbbbbbboooooooo
    oooooooobbbbbbbbbbbbbbbboooooooo
    ooooooooobbbbbbbbbbbbbbooooooooo
    oooooooooobbbbbbbbbbbboooooooooo
    ooooooooooobbbbbbbbbbooooooooooo
    oooooooooooobbbbbbbboooooooooooo
    oooooooooooobbbbbbbboooooooooooo
    ooooooooooooobbbbbbooooooooooooo
    oooooooooooooobbbboooooooooooooo
    ooooooooooooooobbooooooooooooooo
    oooooooooooooooooooooooooooooooo
    oooooooooooooooooooooooooooooooo
    oooooooooooooooooooooooooooooooo
    oooooooooooooooooooooooooooooooo
    oooooooooooooooooooooooooooooooo
    oooooooooooooooooooooooooooooooo
    oooooooooooooooooooooooooooooooo
    oooooooooooooooooooooooooooooooo
    oooooooooooooooooooooooooooooooo

    """,
  speech: """
    Oyez! Oyez! Oyez! Behold these arms, thirty-two paces broad and thirty-six paces tall, lawfully borne in two coats of paint!
      Imprimis, a field Azure, in token of loyalty to whoever is winning.
      Item, an impregnable bordure Or, eight paces broad, within a pointed shield whose shoulder stands eighteen paces from the top.
    So it is blazoned, and let none bear the like on pain of ridicule. God save the King!

    """,
}

pub const barry = Drawing {
  is_bespoke: true,
  picture: """
    gggggaaaaaaaaaaaaaaaaaaaaaaggggg
    ggggggaaaaaaaaaaaaaaaaaaaagggggg
    gggggggaaaaaaaaaaaaaaaaaaggggggg
    ggggggggaaaaaaaaaaaaaaaagggggggg
    gggggggggaaaaaaaaaaaaaaggggggggg
    gggggggggooooooooooooooggggggggg
    ggggggggggoooooooooooogggggggggg
    oggggggggggooooooooooggggggggggo
    ooggggggggggooooooooggggggggggoo
    oooggggggggggooooooggggggggggooo
    aaaaggggggggggaaaaggggggggggaaaa
    aaaaaggggggggggaaggggggggggaaaaa
    aaaaaaggggggggggggggggggggaaaaaa
    aaaaaaaggggggggggggggggggaaaaaaa
    aaaaaaaggggggggggggggggggaaaaaaa
    ooooooooggggggggggggggggoooooooo
    oooooooooggggggggggggggooooooooo
    ooooooooooggggggggggggoooooooooo
    oooooooooooggggggggggooooooooooo
    ooooooooooggggggggggggoooooooooo
    aaaaaaaaaggggggggggggggaaaaaaaaa
    aaaaaaaaggggggggggggggggaaaaaaaa
    aaaaaaaggggggggggggggggggaaaaaaa
    aaaaaaaggggggggggggggggggaaaaaaa
    aaaaaaggggggggggggggggggggaaaaaa
    aaaooggggggggggooggggggggggooaaa
    aaaaggggggggggooooggggggggggaaaa
    aaaaaggggggggooooooggggggggaaaaa
    aaaaaaggggggooooooooggggggaaaaaa
    aaaaaaaggggooooooooooggggaaaaaaa
    aaaaaaaaggaaaaaaaaaaaaggaaaaaaaa
    aaaaaaaaaaaaaaaaaaaaaaaaaaaaaaaa
    aaaaaaaaaaaaaaaaaaaaaaaaaaaaaaaa
    aaaaaaaaaaaaaaaaaaaaaaaaaaaaaaaa
    aaaaaaaaaaaaaaaaaaaaaaaaaaaaaaaa
    aaaaaaaaaaaaaaaooaaaaaaaaaaaaaaa

    """,
  speech: """
    Oyez! Oyez! Oyez! Behold these arms, thirty-two paces broad and thirty-six paces tall, lawfully borne in four coats of paint!
      Imprimis, a field Argent, in token of a conscience as yet unused.
      Item, barry Or, in bars five paces deep, first changing five paces from the top.
      Item, a defiant saltire Gules, its arms ten paces broad.
      Item, a cloth of honour Argent, draped about a heater shield whose shoulder stands seventeen paces from the top.
    So it is blazoned, and let none bear the like on pain of ridicule. God save the King!

    """,
}

pub const half_roundel = Drawing {
  picture: """
    bbbbbbbbbbbbbbbbbbbbbbbbbbbbbbbb
    bbbbbbbbbbbbbbbbbbbbbbbbbbbbbbbb
    bbbbbbbbbbbbbbbbbbbbbbbbbbbbbbbb
    bbbbbbbbbbbbbbbbbbbbbbbbbbbbbbbb
    bbbbbbbbbbbbbbbbbbbbbbbbbbbbbbbb
    bbbbbbbbbbbbbbbbbbbbbbbbbbbbbbbb
    bbbbbbbbbbbbbbbbbbbbbbbbbbbbbbbb
    bbbbbbbbbbbbbbbbbbbbbbbbbbbbbbbb
    bbbbbbbbbbbbbbbbbbbbbbbbbbbbbbbb
    bbbbbbbbbbbbbbbbbbbbbbbbbbbbbbbb
    bbbbbbbbbbbbbbbbbbbbbbbbbbbbbbbb
    bbbbbbbbbbbbbbbbbbbbbbbbbbbbbbbb
    bbbbbbbbbbbbbbbbbbbbbbbbbbbbbbbb
    bbbbbbbbbbbbbbbbbbbbbbbbbbbbbbbb
    bbbbbbbbbbbbbbbbbbbbbbbbbbbbbbbb
    bbbbbbbbbbbbbbbbbbbbbbbbbbbbbbbb
    bbbbbbbbbbbbbbbbbbbbbbbbbbbbbbbb
    bbbbbbbbbbbbbbbbbbbbbbbbbbbbbbbb
    bbbbbbbbbbbbbbbbbbbbbbbbbbbbbbbb
    bbbbbbbbbbbbbbbbbbbbbbbbbbbbbbbb
    bbbbbbbbbbbbbbbbbbbbbbbbbbbbbbbb
    bbbbbbbbbbbbbbbbbbbbbbbbbbbbbbbb
    bbbbbbbbbbbbbbbbbbbbbbbbbbbbbbbb
    bbbbbbbbbbbbbbbbbbbbbbbbbbbbbbbb
    bbbbbbbbbbbbbbbbbbbbbbbbbbbbbbbb
    bbbbbbbbbbbbbbbbbbbbbbbbbbbbbbbb
    bbbbbbbbbbbbboooooobbbbbbbbbbbbb
    bbbbbbbbbbboooooooooobbbbbbbbbbb
    bbbbbbbbboooooooooooooobbbbbbbbb
    bbbbbbbboooooooooooooooobbbbbbbb
    bbbbbbbboooooooooooooooobbbbbbbb
    bbbbbbboooooooooooooooooobbbbbbb
    bbbbbbboooooooooooooooooobbbbbbb
    bbbbbboooooooooooooooooooobbbbbb
    bbbbbboooooooooooooooooooobbbbbb
    bbbbbboooooooooooooooooooobbbbbb

    """,
  speech: """
    Oyez! Oyez! Oyez! Behold these arms, thirty-two paces broad and thirty-six paces tall, lawfully borne in two coats of paint!
      Imprimis, a field Azure, in token of loyalty to whoever is winning.
      Item, a roundel Or, which the learned call a bezant, twenty paces broad, six paces from the dexter edge and twenty-six paces from the top.
    So it is blazoned, and let none bear the like on pain of ridicule. God save the King!

    """,
}
