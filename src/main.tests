// These tests run the real main on a simulated machine.
import server/scenarios { becomes_true, run_command, start_command }
import ./features { Feature }
import ./helpers { new_game, simile, transcript }
import ./things { Thing }

test "she answers each line as it arrives" with scenarios {
  scenarios.run(main, autostart: false, () => {
    crow = start_command("")
    crow.type_text("your voice is like a river\n")
    expect becomes_true(1s, () => crow.stdout().contains("A river is flowing, cold and endless."))
    crow.close_input()
    expect crow.wait_for_exit(1s) == 0
  })
}

test "any bytes at all can be typed" (input: List<u8>) with scenarios {
  scenarios.run(main, autostart: false, () => {
    ended = run_command("", input: input)
    expect ended.exit_code == 0 and ended.stderr == ""
  })
}

test "a seed chooses the crow" with scenarios {
  scenarios.run(main, autostart: false, () => {
    expect run_command("--seed 1") == run_command("--seed 1")
    expect run_command("--seed 1") != run_command("--seed 2")
    expect run_command("--seed 2").stdout
      .replace("\n", " ")
      .contains("she keeps clearing her throat, mentions her degrees and avoids being seen in")
  })
}

test "a seed that isn't a number is refused" with scenarios {
  scenarios.run(main, autostart: false, () => {
    ended = run_command("--seed crow")
    expect ended.exit_code == 2 and ended.stdout == "" and ended.stderr.contains("--seed")
  })
}

type Move = praise(Feature, Thing) | praise_two(Thing) | ask(Thing) | wait | mirror

fn typed(move: Move) -> Text {
  match move {
    :praise(feature, thing) => simile(feature, thing)
    :praise_two(thing) => "your voice and eyes are like {thing.phrase()}"
    :ask(thing) => thing.name
    :wait => ""
    :mirror => "mirror"
  }
}

// The claims stop at `Game.respond`, and this carries them on to the screen.
test "it prints the game's answer to each line, until the game ends" (
  seed: u64,
  has_rival: Bool,
  moves: List<Move>,
) with scenarios {
  lines = (moves + moves).map(typed) + ["quit", "help"]
  game = new_game(seed, has_rival)
  expected = "{game.opening().join("\n")}\n\n{transcript(game, lines.map(line => line[..]))}\n\n"

  scenarios.run(main, autostart: false, () => {
    ended =
      run_command("--seed {seed}{if has_rival { " --rival" } else { "" }}", input: lines.join("\n"))
    expect ended.stdout == expected and ended.exit_code == 0
  })
}

test "it prints the opening and answers commands, and reads nothing after quit" with scenarios {
  input = "help\nthings\n\nquit\nyour eyes are like stars\n"
  screen = """
    COMPLIMENTS FOR A CROW

    You are a fox. On a branch above you sits a crow, with a cheese in her beak
    and a whole library in her head. She can talk around the cheese, but she could
    never sing around it. You notice that she mentions her degrees, tucks her toes
    out of sight and keeps clearing her throat.

    Flatter her with comparisons, such as "your voice is like a river". She will
    decide what you meant. When her self-portrait has 24 glory, she will sing. You
    can also type: things, mirror, help, quit.

    Compare her voice, feathers, eyes, beak, wings, feet, mind, heart or bearing
    to something, as in "your eyes are like stars" or "your voice is as smooth as
    honey".

    Mind her sore spots, and what you said last. Don't repeat or contradict
    yourself, and keep each feature's images to one realm, such as the water or
    the heavens.

    things - list her vocabulary, realm by realm
    river - name any thing by itself, to ask what she knows of it
    mirror - see her self-portrait
    sorry - take back your last compliment, once a game
    quit - slink away

    The water: river, sea, brook, lake, pond, puddle, waterfall, fountain, wave,
    rain, dew, ice, snow, mist, swamp.
    The fireside: fire, flame, candle, ember, spark, smoke, coal, ash, hearth,
    fireworks, volcano.
    The heavens: sun, moon, star, night, dawn, dusk, sky, cloud, wind, breeze,
    storm, thunder, lightning, rainbow, summer, winter, spring, autumn, comet,
    shadow.
    The quarry: gold, silver, diamond, pearl, ruby, sapphire, obsidian, crystal,
    marble, stone, mountain, cave, gravel, mud, emerald, desert.
    The garden: rose, lily, violet, flower, oak, willow, thorn, moss, grass,
    forest, ebony.
    The menagerie: nightingale, lark, swan, eagle, hawk, owl, peacock, dove,
    raven, goose, lion, cat, butterfly, toad, tortoise, fox, tiger, wolf, snake,
    gazelle.
    The concert hall: bell, flute, harp, violin, cello, trumpet, drum, lullaby,
    symphony, music, dancer.
    The larder: honey, wine, butter, cream, sugar, chocolate, lemon, peach, bread,
    cheese, oil.
    The wardrobe: silk, velvet, satin, lace, wool, leather, gown, crown.
    The armory: sword, dagger, arrow, shield, steel, hammer.
    The bookshelf: poem, book, library, riddle, dream, ink, angel, queen, goddess,
    phoenix, siren, dragon.

    She waits, with her best side toward you.

    You slink away. The cheese was probably sour.
    """

  scenarios.run(main, autostart: false, () => {
    ended = run_command("--seed 1", input: input)
    expect ended.stdout == "{screen}\n\n" and ended.exit_code == 0
  })
}

test "with the magpie there, commands and refused lines give him no turn" with scenarios {
  input = "?\nriver\nnice weather\nyour voice isn't like gravel\nPortrait.\nexit\n"
  screen = """
    COMPLIMENTS FOR A CROW

    You are a fox. On a branch above you sits a crow, with a cheese in her beak
    and a whole library in her head. She can talk around the cheese, but she could
    never sing around it. You notice that she mentions her degrees, keeps clearing
    her throat and avoids being seen in profile.

    Flatter her with comparisons, such as "your voice is like a river". She will
    decide what you meant. When her self-portrait has 24 glory, she will sing. You
    can also type: things, mirror, help, quit.

    A magpie lands beside her. If he gives her more glory than you do, the cheese
    is his.

    Compare her voice, feathers, eyes, beak, wings, feet, mind, heart or bearing
    to something, as in "your eyes are like stars" or "your voice is as smooth as
    honey".

    Mind her sore spots, and what you said last. Don't repeat or contradict
    yourself, and keep each feature's images to one realm, such as the water or
    the heavens.

    The magpie takes a turn after each line of yours that gets a score line,
    unless she has sung. She reads his compliment as she would yours, but only
    your insults and contradictions cost cheese.

    He knows only the obvious. He chooses another thing from the realm of the one
    that you just offered, and never one that she has taken a reading of. He
    judges a thing by its first quality that can be said of a feature. Among the
    features that he can flatter that way, he takes the one with the fewest
    readings, and the thing that seems best for it. Ties go by the order of
    "mirror" and of "things".

    Each belief counts toward the share of whoever put it in her portrait, until
    it's contradicted. When she sings, he wins the cheese if his share is larger.
    Otherwise you do, even in a tie.

    things - list her vocabulary, realm by realm
    river - name any thing by itself, to ask what she knows of it
    mirror - see her self-portrait
    quit - slink away

    Crow: A river! Heraclitus says that one can't step into it twice. I'd remember
          that. A river is flowing, cold and endless. But is that my voice,
          feathers, eyes, beak, wings, feet, mind, heart or bearing?

    Crow: I don't hear myself in that. You might mention my voice, feathers, eyes,
          beak, wings, feet, mind, heart or bearing, and say what it is like.

    Crow: Shakespeare may say what a lady is not like. You will say what she is
          like.

    Her self-portrait, with 0 glory of 24:
    - voice: unsung
    - feathers: unsung
    - eyes: unsung
    - beak: unsung
    - wings: unsung
    - feet: unsung
    - mind: unsung
    - heart: unsung
    - bearing: unsung

    You slink away. The cheese was probably sour.
    """

  scenarios.run(main, autostart: false, () => {
    ended = run_command("--seed 3 --rival", input: input)
    expect ended.stdout == "{screen}\n\n" and ended.exit_code == 0
  })
}

test "it answers a last line that has no line break" with scenarios {
  input = """
    your voice is like a river
    your voice is like a wave
    your voice is like a lake
    your voice is like a brook
    """
  screen = """
    COMPLIMENTS FOR A CROW

    You are a fox. On a branch above you sits a crow, with a cheese in her beak
    and a whole library in her head. She can talk around the cheese, but she could
    never sing around it. You notice that she mentions her degrees, tucks her toes
    out of sight and keeps clearing her throat.

    Flatter her with comparisons, such as "your voice is like a river". She will
    decide what you meant. When her self-portrait has 24 glory, she will sing. You
    can also type: things, mirror, help, quit.

    Crow: A river! Heraclitus says that one can't step into it twice. I'd remember
          that.
          A river is flowing, cold and endless. Oh, don't spare me. I have heard
          the whispers. You mean that my voice is cold.
          I have had kinder notices from scarecrows. A nightingale once called my
          voice rough, you know. Nobody ever says smooth. Not that I think about
          it.
          Your manners are like wool, fox: rough, and certainly not warm.
    [voice: cold | -2 | glory -2 of 24]
    She consoles herself with exactly half of the cheese. She has read Zeno.

    Crow: A wave! Hokusai got a great deal out of just the one.
          A wave is strong, fleeting and flowing. Oh, don't spare me. I have heard
          the whispers. You mean that my voice is fleeting.
          I shall remember that in my memoirs. I am still waiting to be convinced
          about smooth.
          Your breath is like wine, fox: sour, and certainly not deep.
    [voice: fleeting | -1 | glory -3 of 24]
    She eats half of what's left, and leaves a quarter of the cheese.

    Crow: A lake! One is always half expecting a sword to come out of it.
          A lake is smooth, quiet and deep. So my voice is smooth.
          Petrarch never did as much for Laura. And to think that I lay awake
          because a nightingale said rough! Excuse me. There is something in my
          eye.
          Your judgment is like a sword, fox: sharp, of course, not cold.
    [voice: smooth | +4 | glory 1 of 24]

    Crow: A brook! Tennyson's babbled, you know.
          A brook is clear, shallow and flowing. So my voice is clear.
          Say it louder, there's a magpie in that elm.
          Your future is like a tiger, fox: bright, of course, not wild.
    [voice: clear | +3 | glory 4 of 24]
    """

  scenarios.run(main, autostart: false, () => {
    ended = run_command("--seed 1", input: input)
    expect ended.stdout == "{screen}\n\n" and ended.exit_code == 0
  })
}
