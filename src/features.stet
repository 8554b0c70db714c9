// The parts of the crow that the fox can praise.

pub table Feature | verb: Str | synonyms: [Str] {
  voice           | "is"      | ["song", "singing", "sing", "sound", "caw", "call", "cry", "laugh"]
  feathers        | "are"     | ["feather", "plumage", "plume", "coat", "tail"]
  eyes            | "are"     | ["eye", "gaze", "glance", "stare"]
  beak            | "is"      | ["bill", "mouth", "smile", "nose"]
  wings           | "are"     | ["wing", "flight", "fly", "soar"]
  feet            | "are"     | ["foot", "claw", "talon", "toe", "leg", "walk"]
  mind            | "is"      | ["wit", "brain", "intellect", "intelligence", "wisdom", "thought"]
  heart           | "is"      | ["soul", "spirit", "kindness"]
  bearing         | "is"      | ["figure", "body", "presence", "poise", "beauty", "grace"]
}
