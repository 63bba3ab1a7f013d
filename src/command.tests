import ./samples { beat }

expect parse(each("ac", "A C", " c,a ", "a,\tC")) == :bark(beat("AC"))
expect parse(each("map", " MAP ")) == :word(:map)
expect parse("m a p") == :bark(beat("AMP"))
expect parse("b and c") == :bark(beat("ABCDN"))
expect parse("?") == :word(:help) and parse("exit") == :word(:quit)
expect parse(each("", "  ", ",")) == :blank
expect parse(each("aa", "a A", "a1", "é", "a-c")) == :unknown
