// What README.md shows of the game.
import server/scenarios
import /src/main { run_game, with_game }

const readme: [u8] = embed "../../README.md"

test "README.md's example is what the game prints" with scenarios {
  with_game(() => {
    printed = run_game("--level 1 --town 2", "e; b c h; d f").stdout
    last_scene = printed.lines().last_items(16)
    indented = last_scene.map(line => if line.is_empty() { "" } else { "    {line}" })
    expect readme.contains("goes wrong:\n\n{indented.join("\n")}\n\n")
  })
}

expect readme.contains("A command's word wins") and readme.contains("`h i n t`")
