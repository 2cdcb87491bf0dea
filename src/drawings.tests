// Shields that other hands have drawn, and what the herald says of them with `--bespoke`.
pub data Drawing { picture: Text, speech: Text }

pub const austria = Drawing {
  picture: """
    ................................
    .gggggggggggggggggggggggggggggg.
    .gggggggggggggggggggggggggggggg.
    .gggggggggggggggggggggggggggggg.
    .gggggggggggggggggggggggggggggg.
    ....ggggggggggggggggggggggggggg.
    ....ggggggggggggggggggggggggggg.
    .gggggggggggggggggggggggggggggg.
    .gggggggggggggggggggggggggggggg.
    .gggggggggggggggggggggggggggggg.
    .gggggggggggggggggggggggggggggg.
    .gggggggggggggggggggggggggggggg.
    .aaaaaaaaaaaaaaaaaaaaaaaaaaaaaa.
    .aaaaaaaaaaaaaaaaaaaaaaaaaaaaaa.
    .aaaaaaaaaaaaaaaaaaaaaaaaaaaaaa.
    .aaaaaaaaaaaaaaaaaaaaaaaaaaaaaa.
    .aaaaaaaaaaaaaaaaaaaaaaaaaaaaaa.
    .aaaaaaaaaaaaaaaaaaaaaaaaaaaaaa.
    .aaaaaaaaaaaaaaaaaaaaaaaaaaaaaa.
    .aaaaaaaaaaaaaaaaaaaaaaaaaaaaaa.
    .aaaaaaaaaaaaaaaaaaaaaaaaaaaaaa.
    ..gggggggggggggggggggggggggggg..
    ..gggggggggggggggggggggggggggg..
    ..gggggggggggggggggggggggggggg..
    ...gggggggggggggggggggggggggg...
    ...gggggggggggggggggggggggggg...
    ....gggggggggggggggggggggggg....
    .....gggggggggggggggggggggg.....
    .....gggggggggggggggggggggg.....
    ......gggggggggggggggggggg......
    .......gggggggggggggggggg.......
    ........gggggggggggggggg........
    ..........gggggggggggg..........
    ............gggggggg............
    ..............gggg..............
    ................................

    """,
  speech: """
    Oyez! Oyez! Oyez! Behold these arms, thirty-two paces broad and thirty-six paces tall, lawfully borne in three coats of paint!
      Imprimis, a field Gules, in token of valour, and a short temper.
      Item, a most honourable fess Argent, nine paces deep, twelve paces from the top.
      Item, a cloth of honour Parchment, cut to measure from the top down: right across for one row, then one pace a side for four rows, then four paces dexter and one pace sinister for two rows, then one pace a side for fourteen rows, then two paces a side for three rows, then three paces a side for two rows, then four paces a side for one row, then five paces a side for two rows, then six paces a side for one row, then seven paces a side for one row, then eight paces a side for one row, then ten paces a side for one row, then twelve paces a side for one row, then fourteen paces a side for one row, then right across for one row.
    So it is blazoned, and let none bear the like on pain of ridicule. God save the King!

    """,
}

pub const chequy = Drawing {
  picture: """
    oobbbboooobbbboooobbbboooobbbboo
    oobbbboooobbbboooobbbboooobbbboo
    oobbbboooobbbboooobbbboooobbbboo
    oobbbboooobbbboooobbbboooobbbboo
    oobbbboooobbbboooobbbboooobbbboo
    bboooobbbboooobbbboooobbbboooobb
    bboooobbbboooobbbboooobbbboooobb
    bboooobbbboooobbbboooobbbboooobb
    bboooobbbboooggggggooobbbboooobb
    bboooobbbboooggggggooobbbboooobb
    oobbbboooobbbggggggbbboooobbbboo
    oobbbboooobbbggggggbbboooobbbboo
    oobbbboooobbbggggggbbboooobbbboo
    oobbbboooobbbggggggbbboooobbbboo
    oobbbboooobbbggggggbbboooobbbboo
    bboooobbbboooggggggooobbbboooobb
    bboooobbbboooggggggooobbbboooobb
    bboooobbbboooggggggooobbbboooobb
    bboooobbbboooggggggooobbbboooobb
    bboooobbbboooobbbboooobbbboooobb
    oobbbboooobbbboooobbbboooobbbboo
    .obbbboooobbbboooobbbboooobbbbo.
    .obbbboooobbbboooobbbboooobbbbo.
    .obbbboooobbbboooobbbboooobbbbo.
    ..bbbboooobbbboooobbbboooobbbb..
    ...ooobbbboooobbbboooobbbbooo...
    ....oobbbboooobbbboooobbbboo....
    ....oobbbboooobbbboooobbbboo....
    .....obbbboooobbbboooobbbbo.....
    .......bbboooobbbboooobbb.......
    ........oobbbboooobbbboo........
    .........obbbboooobbbbo.........
    ..........bbbboooobbbb..........
    ............bboooobb............
    .............boooob.............
    ...............bb...............

    """,
  speech: """
    Oyez! Oyez! Oyez! Behold these arms, thirty-two paces broad and thirty-six paces tall, lawfully borne in four coats of paint!
      Imprimis, a field Or, in token of wealth beyond counting.
      Item, chequy Azure, in checks four paces broad and five paces deep, first changing two paces from the dexter edge and five paces from the top.
      Item, a billet Gules, long overdue, six paces broad and eleven paces deep, thirteen paces from the dexter edge and eight paces from the top.
      Item, a cloth of honour Parchment, draped about a heater shield whose shoulder stands eighteen paces from the top.
    So it is blazoned, and let none bear the like on pain of ridicule. God save the King!

    """,
}

pub const grey = Drawing {
  picture: """
    aaaaaaaaaaaaaaaaaaaaaaaaaaaaaaaa
    aaaaaaaaaaaaaaaaaaaaaaaaaaaaaaaa
    aaaaggggaaaaaaggggaaaaaaggggaaaa
    aaaggggggaaaaggggggaaaaggggggaaa
    aaggggggggaaggggggggaaggggggggaa
    aaggggggggaaggggggggaaggggggggaa
    bbggggggggbbggggggggbbggggggggbb
    bbggggggggbbggggggggbbggggggggbb
    bbbggggggbbbbggggggbbbbggggggbbb
    bbbbggggbbbbbbggggbbbbbbggggbbbb
    bbbbbbbbbbbbbbbbbbbbbbbbbbbbbbbb
    bbbbbbbbbbbbbbbbbbbbbbbbbbbbbbbb
    aaaaaaaaaaaaaaaaaaaaaaaaaaaaaaaa
    aaaaaaaaaaaaaaaaaaaaaaaaaaaaaaaa
    aaaaaaaaaaaaaaaaaaaaaaaaaaaaaaaa
    aaaaaaaaaaaaaaaaaaaaaaaaaaaaaaaa
    aaaaaaaaaaaaaaaaaaaaaaaaaaaaaaaa
    aaaaaaaaaaaaaaaaaaaaaaaaaaaaaaaa
    bbbbbbbbbbbbbbbbbbbbbbbbbbbbbbbb
    bbbbbbbbbbbbbbbbbbbbbbbbbbbbbbbb
    bbbbbbbbbbbbbbbbbbbbbbbbbbbbbbbb
    bbbbbbbbbbbbbbbbbbbbbbbbbbbbbbbb
    bbbbbbbbbbbbbbbbbbbbbbbbbbbbbbbb
    bbbbbbbbbbbbbbbbbbbbbbbbbbbbbbbb
    aaaaaaaaaaaaaaaaaaaaaaaaaaaaaaaa
    aaaaaaaaaaaaaaaaaaaaaaaaaaaaaaaa
    aaaaaaaaaaaaaaaaaaaaaaaaaaaaaaaa
    aaaaaaaaaaaaaaaaaaaaaaaaaaaaaaaa
    aaaaaaaaaaaaaaaaaaaaaaaaaaaaaaaa
    aaaaaaaaaaaaaaaaaaaaaaaaaaaaaaaa
    bbbbbbbbbbbbbbbbbbbbbbbbbbbbbbbb
    bbbbbbbbbbbbbbbbbbbbbbbbbbbbbbbb
    bbbbbbbbbbbbbbbbbbbbbbbbbbbbbbbb
    bbbbbbbbbbbbbbbbbbbbbbbbbbbbbbbb
    bbbbbbbbbbbbbbbbbbbbbbbbbbbbbbbb
    bbbbbbbbbbbbbbbbbbbbbbbbbbbbbbbb

    """,
  speech: """
    Oyez! Oyez! Oyez! Behold these arms, thirty-two paces broad and thirty-six paces tall, lawfully borne in five coats of paint!
      Imprimis, a field Argent, in token of a conscience as yet unused.
      Item, barry Azure, in bars six paces deep, first changing six paces from the top.
      Item, a roundel Gules, which the learned call a torteau, eight paces broad, two paces from the dexter edge and two paces from the top.
      Item, a roundel Gules, which the learned call a torteau, eight paces broad, twelve paces from the dexter edge and two paces from the top.
      Item, a roundel Gules, which the learned call a torteau, eight paces broad, twenty-two paces from the dexter edge and two paces from the top.
    So it is blazoned, and let none bear the like on pain of ridicule. God save the King!

    """,
}

pub const aragon = Drawing {
  picture: """
    sssssssssssssssssssssssssss
    soogggooogggooogggooogggoos
    soogggooogggooogggooogggoos
    soogggooogggooogggooogggoos
    soogggooogggooogggooogggoos
    soogggooogggooogggooogggoos
    soogggooogggooogggooogggoos
    soogggooogggooogggooogggoos
    soogggooogggooogggooogggoos
    soogggooogggooogggooogggoos
    soogggooogggooogggooogggoos
    soogggooogggooogggooogggoos
    soogggooogggooogggooogggoos
    soogggooogggooogggooogggoos
    soogggooogggooogggooogggoos
    soogggooogggooogggooogggoos
    soogggooogggooogggooogggoos
    soogggooogggooogggooogggoos
    .sogggooogggooogggooogggos.
    .sogggooogggooogggooogggos.
    ..sgggooogggooogggooogggs..
    ..sgggooogggooogggooogggs..
    ...sggooogggooogggoooggs...
    ...sggooogggooogggoooggs...
    ....sgooogggooogggooogs....
    .....sooogggooogggooos.....
    ......soogggooogggoos......
    .......ssgggooogggss.......
    .........sssooosss.........
    ............sss............

    """,
  speech: """
    Oyez! Oyez! Oyez! Behold these arms, twenty-seven paces broad and thirty paces tall, lawfully borne in four coats of paint!
      Imprimis, a field Or, in token of wealth beyond counting.
      Item, paly Gules, in pallets three paces broad, first changing three paces from the dexter edge.
      Item, a cloth of honour Sable, cut to measure from the top down: right across for one row, then one pace a side for seventeen rows, then two paces a side for two rows, then three paces a side for two rows, then four paces a side for two rows, then five paces a side for one row, then six paces a side for one row, then seven paces a side for one row, then nine paces a side for one row, then twelve paces a side for one row, then right across for one row.
      Item, a cloth of honour Parchment, cut to measure from the top down: no paces a side for eighteen rows, then one pace a side for two rows, then two paces a side for two rows, then three paces a side for two rows, then four paces a side for one row, then five paces a side for one row, then six paces a side for one row, then seven paces a side for one row, then nine paces a side for one row, then twelve paces a side for one row.
    So it is blazoned, and let none bear the like on pain of ridicule. God save the King!

    """,
}
