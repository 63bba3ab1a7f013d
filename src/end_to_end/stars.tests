// Par, stars, and the help that costs them.
import server/scenarios
import /src/main { gist, run_game, transcript, with_game }

test "barks that are taken back don't count against par" with scenarios {
  with_game(() => {
    expect gist("--level 1 --town 10", "scores; d; c h; undo; c; g; map; scores; quit") == """
      Level 1 of 5: Take Turns (town 10)
      Barks: 0, par 3
      Total: 0 stars
      Beat 1: D barks, warning B, C, E, H and I.
      Barks: 1, par 3
      Beat 2: C and H bark, warning A and G.
      Barks: 3, par 3
      Beat 1: D barks, warning B, C, E, H and I.
      Barks: 1, par 3
      Beat 2: C barks, warning A and G.
      Barks: 2, par 3
      Beat 3: G barks, warning F.
      Barks: 3, par 3
      This win earns 3 stars.
      Beat 3: G barks, warning F.
      Barks: 3, par 3
      Level 1, town 10: 3 stars
      Total: 3 stars
      """
  })
}

test "a town keeps its best, through a hint, a restart and the answer" with scenarios {
  with_game(() => {
    expect gist("--level 1 --town 19", "h; d i; e; hint; restart; h; d; e; answer; undo; e; scores")
      == """
        Level 1 of 5: Take Turns (town 19)
        Barks: 0, par 3
        Beat 1: H barks, warning D, G and I.
        Barks: 1, par 3
        Beat 2: D and I bark, warning A, C, E and F.
        Barks: 3, par 3
        Beat 3: E barks, warning B.
        Barks: 4, par 3
        This win earns 2 stars.
        Barks: 0, par 3
        Beat 1: H barks, warning D, G and I.
        Barks: 1, par 3
        Beat 2: D barks, warning A, C and E.
        Barks: 2, par 3
        Beat 3: E barks, warning B and F.
        Barks: 3, par 3
        This win earns 3 stars.
        Beat 1: H barks, warning D, G and I.
        Beat 2: D barks, warning A, C and E.
        Beat 3: E barks, warning B and F.
        Beat 2: D barks, warning A, C and E.
        Barks: 2, par 3
        Beat 3: E barks, warning B and F.
        Barks: 3, par 3
        This win earns 1 star.
        Level 1, town 19: 3 stars
        Total: 3 stars
        """
  })
}

test "a win at par after a hint earns 1 star" with scenarios {
  with_game(() => {
    expect gist("--level 3 --town 86", "e; hint; i; j; g o; h p; scores") == """
      Level 3 of 5: The Long Way Round (town 86)
      Barks: 0, par 7
      Beat 1: E barks, warning A, B, F and I.
      Barks: 1, par 7
      Try having I bark.
      Beat 2: I barks, warning J, M and N.
      Barks: 2, par 7
      Beat 3: J barks, warning G, K and O.
      Barks: 3, par 7
      Beat 4: G and O bark, warning C, H and P.
      Barks: 5, par 7
      Beat 5: H and P bark, warning D, L and Q.
      Barks: 7, par 7
      This win earns 1 star.
      Level 3, town 86: 1 star
      Total: 1 star
      """
  })
}

const hint_price = "After a hint, a win in this town earns only 1 star."

test "a loss that suggests a hint gives its price" with scenarios {
  with_game(() => {
    printed = transcript("--level 1 --town 10", "wait; wait; wait; hint; restart; d; c; g")
    expect printed.contains("\nType undo, restart or hint.\n{hint_price}\nThe town can't be saved")
    expect printed.contains("Barks: 3, par 3") and printed.contains("This win earns 1 star.")
  })
}

test "a town that's out of breath gives the price too, each time that it's asked" with scenarios {
  with_game(() => {
    printed = transcript("--level 1 --town 144", "h; d e i; ; w; hint; r; h; d i; f")
    stuck = "Every warned dog is out of breath. Type undo, restart or hint.\n{hint_price}\n"
    expect printed.contains("Barks: 4, par 4\n{stuck}{stuck}\n")
    expect printed.contains("""
      The hawk lands, and B, C, F and G never got the warning.
      Type undo, restart or hint.
      {hint_price}
      The town can't be saved from here. Undo 2 beats, and it can.
      """)
    expect printed.count(hint_price) == 3 and printed.contains("This win earns 1 star.")
  })
}

test "a beat that's tried after a loss gives the price again" with scenarios {
  with_game(() => {
    printed = transcript("--level 1 --town 19", "w; w; w; w; u; r; h; d; e; w; m;   s ; u; q")
    lost = "The hawk lands, and A, B, C, D, E, F, G and I never got the warning."
    expect printed.contains("{lost}\nType undo, restart or hint.\n{hint_price}\n".repeat(2))
    expect printed.count(hint_price) == 2 and printed.contains("This win earns 3 stars.")
  })
}

test "stars and help last for the sitting, and with a save for later ones too" with scenarios {
  (option, star_count) = each(("", "3 stars"), ("--save game", "1 star"))
  with_game(() => {
    sitting = run_game("--town 9 {option}", "h; e; d f; new; hint")
    expect sitting.stdout.contains("This win earns 3 stars.")
    expect run_game("--town 11 {option}", "scores").stdout.contains("Level 1, town 9: 3 stars")
      == (option != "")
    expect run_game("--town 10 {option}", "d; c; g").stdout.contains("This win earns {star_count}.")
  })
}

test "four sittings share a save" with scenarios {
  with_game(() => {
    expect gist("--level 1 --town 10 --save game.save", "wait; hint; restart; d; c") == """
      Level 1 of 5: Take Turns (town 10)
      Barks: 0, par 3
      Beat 1: The town is silent.
      Barks: 0, par 3
      The town can't be saved from here. Undo 1 beat, and it can.
      Barks: 0, par 3
      Beat 1: D barks, warning B, C, E, H and I.
      Barks: 1, par 3
      Beat 2: C barks, warning A and G.
      Barks: 2, par 3
      """

    expect gist("--save game.save", "undo; c; g; scores; next; quit") == """
      Level 1 of 5: Take Turns (town 10)
      Beat 2: C barks, warning A and G.
      Barks: 2, par 3
      Beat 1: D barks, warning B, C, E, H and I.
      Barks: 1, par 3
      Beat 2: C barks, warning A and G.
      Barks: 2, par 3
      Beat 3: G barks, warning F.
      Barks: 3, par 3
      This win earns 1 star.
      Level 1, town 10: 1 star
      Total: 1 star
      Level 2 of 5: Second Wind (town 10)
      Barks: 0, par 9
      """

    expect gist("--level 1 --town 9 --save game.save", "h; e; d f; scores") == """
      Level 1 of 5: Take Turns (town 9)
      Barks: 0, par 4
      Beat 1: H barks, warning E.
      Barks: 1, par 4
      Beat 2: E barks, warning B, D and F.
      Barks: 2, par 4
      Beat 3: D and F bark, warning A, C, G and I.
      Barks: 4, par 4
      This win earns 3 stars.
      Level 1, town 9: 3 stars
      Level 1, town 10: 1 star
      Total: 4 stars
      """

    expect gist("--level 1 --town 9 --save game.save", "new; d; c; g; scores") == """
      Level 1 of 5: Take Turns (town 9)
      Beat 3: D and F bark, warning A, C, G and I.
      Barks: 4, par 4
      Level 1 of 5: Take Turns (town 10)
      Barks: 0, par 3
      Beat 1: D barks, warning B, C, E, H and I.
      Barks: 1, par 3
      Beat 2: C barks, warning A and G.
      Barks: 2, par 3
      Beat 3: G barks, warning F.
      Barks: 3, par 3
      This win earns 1 star.
      Level 1, town 9: 3 stars
      Level 1, town 10: 1 star
      Total: 4 stars
      """
  })
}

test "two numbers with the same map each have their own stars and help" with scenarios {
  with_game(() => {
    helped = transcript("--level 1 --town 238 --save game", "answer; d; a e; b")
    expect helped.contains("This win earns 1 star.")

    twin = transcript("--level 1 --town 6375 --save game", "d; a e; b; scores")
    expect twin.starts_with(helped.cut_text("One way").0.replace("(town 238)", "(town 6375)"))
    expect twin.ends_with(
      "Level 1, town 238: 1 star\nLevel 1, town 6375: 3 stars\nTotal: 4 stars\n"
    )
  })
}
