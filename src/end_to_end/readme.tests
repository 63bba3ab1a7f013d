// What README.md shows of the game.
import server/scenarios
import /src/main { transcript, with_game }

const readme: [u8] = embed "../../README.md"

test "README.md's whole game runs as shown" with scenarios {
  page = readme.utf8_lossy()
  (_, some(rest)) = page.cut_text("```console\n$ tmp/main ") else panic("there's an example")
  (options, some(screen)) = rest.cut_text("\n```").0.cut('\n') else panic("it has some output")
  typed = screen.lines().filter_map(line => line.strip_prefix("> "))
  shown = screen.lines().filter(line => not line.starts_with("> "))
  expect shown.has("This win earns 3 stars.")
  with_game(() => {
    expect transcript(options, typed.join("; ")) == "{shown.join("\n")}\n"
  })
}

test "README.md's loss is what the game prints, and can be undone as it says" with scenarios {
  with_game(() => {
    printed = transcript("--level 1 --town 2", "e; b c h; d f")
    last_scene = printed.lines().last_items(16)
    indented = last_scene.map(line => if line.is_empty() { "" } else { "    {line}" })
    expect readme.contains("goes wrong:\n\n{indented.join("\n")}\n\n")
    expect transcript("--level 1 --town 2", "e; b c h; d f; undo; f").contains("Everyone is safe!")
  })
}

expect readme.contains("A command's word wins") and readme.contains("`h i n t`")
