// Recorded games that show how the list decides what's made, and who gets it.
import ../helpers { Player, paragraph }

test "fill all replaces scrapped toys, and then moves on to tomorrow's orders" {
  var player = Player(1)
  player.type_lines(["lineup dev ada effie cleo bo", "inspect sand wrap", "fill all"])
  evening = player.say("run")
  expect paragraph(evening, "Toys started") == """
    Toys started, by what they were for
                                    started  short
      Order 1, Holly Lane School         26      .
      Order 2, Pemberton's Store         25      .
      Order 3, The Corner Toyshop        10     15
      Order 4, The Children's Ward        .     32
      Order 5, The Winter Market          .     65
      Order 6, The Station Kiosk          .     20
      The mix                             .      .
    """
  expect paragraph(evening, "Coins") == """
    Coins
      Holly Lane School: all 24 tops, with the bonus     350
      Pemberton's Store: all 19 horses, with the bonus   578
      Wages                                             -350
      Wood                                              -212
      The day's profit                                   366
    """
  expect paragraph(evening, "Orders") == """
    Orders (paid by the toy, and the bonus is for a whole order on its day)
      #  due      for                  order      to make  pays  bonus
      3  tonight  The Corner Toyshop   22 trains       15   638    260
      4  tonight  The Children's Ward  32 tops         32   320    130
      5  day 3    The Winter Market    65 tops         65   650    140
      6  day 3    The Station Kiosk    20 horses       20   440    100
      7  day 4    The Grand Hotel      38 boats        38   608    190
      8  day 4    The Village Fair     30 horses       30   660    220
      On the shelf: 7 trains
    """
}

test "returned toys aren't replaced, and the mix takes over when no order is short" {
  var player = Player(1)
  player.type_lines(["lineup dev ada effie cleo bo", "fill 2 1", "mix 1 boats"])
  evening = player.say("run")
  expect paragraph(evening, "Toys started") == """
    Toys started, by what they were for
                                  started  short
      Order 2, Pemberton's Store       19      8
      Order 1, Holly Lane School       24      2
      The mix                          25      .
    """
  expect paragraph(evening, "Coins") == """
    Coins
      Holly Lane School: 22 of 24 tops     220
      Pemberton's Store: 11 of 19 horses   242
      Wages                               -350
      Wood                                -199
      Apologies for returned toys         -260
      The day's profit                    -347
    """

  // Both orders have gone out, short as they were.
  expect paragraph(evening, "The plan") == """
    The plan
      Lineup: Dev > Ada > Effie > Cleo > Bo (wages 350)
      Fill: none
      Mix: 1 boat
      Inspect: none
    """
  expect player.say("fill 1") == "The open orders are numbered 3 to 8."
}

test "a later order that's listed keeps its toys from tonight's" {
  var player = Player(1)
  player.type_lines(["lineup dev ada effie cleo bo", "inspect wrap", "mix 1 tops 3 boats"])
  expect player.say("fill 4 2") == "Fill: 4, 2"
  evening = player.say("run")
  expect paragraph(evening, "Toys started") == """
    Toys started, by what they were for
                                    started  short
      Order 4, The Children's Ward       38      .
      Order 2, Pemberton's Store         25      .
      The mix                             6      .
    """

  // Holly Lane School gets 2 tops, while 32 stay on the shelf for order 4.
  expect paragraph(evening, "Coins") == """
    Coins
      Holly Lane School: 2 of 24 tops                     20
      Pemberton's Store: all 19 horses, with the bonus   578
      Wages                                             -350
      Wood                                              -192
      The day's profit                                    56
    """
  expect paragraph(evening, "Orders") == """
    Orders (paid by the toy, and the bonus is for a whole order on its day)
      #  due      for                  order      to make  pays  bonus
      3  tonight  The Corner Toyshop   22 trains       22   638    260
      4  tonight  The Children's Ward  32 tops          .   320    130
      5  day 3    The Winter Market    65 tops         65   650    140
      6  day 3    The Station Kiosk    20 horses       20   440    100
      7  day 4    The Grand Hotel      38 boats        34   608    190
      8  day 4    The Village Fair     30 horses       30   660    220
      On the shelf: 32 tops, 4 boats
    """

  // With no list, order 4 is still the first that wants tops, and the report stays as it was.
  expect player.say("fill none") == "Fill: none"
  expect player.say("orders") == paragraph(evening, "Orders")
  expect evening.starts_with(player.say("report") + "\n\n=== Day 2")
}

test "an order stays on the list until it has gone out" {
  var player = Player(6)
  player.type_lines(["lineup dev", "inspect wrap", "fill 3 1"])
  first = player.say("run")
  expect paragraph(first, "Toys started") == """
    Toys started, by what they were for
                                   started  short
      Order 3, The Corner Toyshop        7     19
      Order 1, Holly Lane School         .     22
      The mix                            .      .
    """
  expect paragraph(first, "Coins") == """
    Coins
      Holly Lane School: 0 of 22 tops      0
      Pemberton's Store: 0 of 16 trains    0
      Wages                              -30
      Wood                               -21
      The day's profit                   -51
    """
  expect paragraph(first, "The plan") == """
    The plan
      Lineup: Dev (wages 30)
      Fill: 3
      Mix: 1 top, 1 boat, 1 horse, 1 train
      Inspect: after wrap
    """

  second = player.say("run")
  expect paragraph(second, "Toys started") == """
    Toys started, by what they were for
                                   started  short
      Order 3, The Corner Toyshop        8     12
      The mix                            .      .
    """
  expect paragraph(second, "Coins") == """
    Coins
      The Corner Toyshop: 13 of 25 boats   208
      The Children's Ward: 0 of 19 trains    0
      Wages                                -30
      Wood                                 -24
      The day's profit                     154
    """
  expect paragraph(second, "The plan")
    == paragraph(first, "The plan").replace("Fill: 3", "Fill: none")
}

test "a new list shares the shelf out afresh" {
  var player = Player(1)
  player.type_lines(["lineup dev ada effie cleo bo", "inspect wrap", "mix 1 tops"])

  // With no list, the 53 tops go to order 4, and what's left to order 5.
  first = player.say("run")
  expect paragraph(first, "Toys started") == ""
  expect paragraph(first, "Orders") == """
    Orders (paid by the toy, and the bonus is for a whole order on its day)
      #  due      for                  order      to make  pays  bonus
      3  tonight  The Corner Toyshop   22 trains       22   638    260
      4  tonight  The Children's Ward  32 tops          .   320    130
      5  day 3    The Winter Market    65 tops         44   650    140
      6  day 3    The Station Kiosk    20 horses       20   440    100
      7  day 4    The Grand Hotel      38 boats        38   608    190
      8  day 4    The Village Fair     30 horses       30   660    220
      On the shelf: 53 tops
    """

  // Once order 5 is listed, it gets them all.
  expect player.say("fill 5") == "Fill: 5"
  expect player.say("orders") == """
    Orders (paid by the toy, and the bonus is for a whole order on its day)
      #  due      for                  order      to make  pays  bonus
      3  tonight  The Corner Toyshop   22 trains       22   638    260
      4  tonight  The Children's Ward  32 tops         32   320    130
      5  day 3    The Winter Market    65 tops         12   650    140
      6  day 3    The Station Kiosk    20 horses       20   440    100
      7  day 4    The Grand Hotel      38 boats        38   608    190
      8  day 4    The Village Fair     30 horses       30   660    220
      On the shelf: 53 tops
    """

  // Once order 4 is, it needs no more.
  expect player.say("fill 4 3") == "Fill: 4, 3"
  second = player.say("run")
  expect paragraph(second, "Toys started") == """
    Toys started, by what they were for
                                    started  short
      Order 4, The Children's Ward        .      .
      Order 3, The Corner Toyshop        35      .
      The mix                            24      .
    """
  expect paragraph(second, "Orders") == """
    Orders (paid by the toy, and the bonus is for a whole order on its day)
      #   due      for                   order      to make  pays  bonus
      5   tonight  The Winter Market     65 tops         22   650    140
      6   tonight  The Station Kiosk     20 horses       20   440    100
      7   day 4    The Grand Hotel       38 boats        38   608    190
      8   day 4    The Village Fair      30 horses       30   660    220
      9   day 5    The Lighthouse Shop   35 boats        35   560    240
      10  day 5    Miss Finch's Nursery  30 trains       30   870    440
      On the shelf: 43 tops
    """
}
