// Reads a saved text, which may be damaged or from a later version of the page. A game that can't
// be read doesn't lose the others, and a mark that can't be read loses no move and no other mark.
part of diary

pub type Loss = all | part

// What could be read of a text, and whether that's all of it.
data Reading { diary: Diary, is_whole: Bool }

pub fn Diary.read(text: Str) -> Diary? { reading_of(text)?.diary }

pub proof fn reads_back(diary: Diary) { claim Diary.read(json.encode(diary)) == diary }

// How much of a saved text is left out when this game is opened from it.
pub fn loss_in(text: Str, wind: Wind, number: MarchNumber) -> Loss? {
  Reading { diary, is_whole } = reading_of(text) else return :all
  if not is_whole {
    return if diary.entries.is_empty() { :all } else { :part }
  }

  if diary.is_cut_short(wind, number) or diary.has_forbidden_mark(wind, number) { return :part }
  none
}

fn reading_of(text: Str) -> Reading? {
  if json.try_decode<Diary>(text) is some(diary) {
    // A text that has lost its list of games decodes too, as an empty diary.
    is_whole = not diary.entries.is_empty() or json.try_decode<RawDiary>(text) is not none
    return Reading { diary, is_whole }
  }

  raw = try json.try_decode<RawDiary>(text)
  entries = raw.entries.filter_map(entry => salvaged_entry(entry.text()))
  Reading { diary: Diary { entries }, is_whole: false }
}

// These mirror the saved types, but leave undecoded each piece that can be lost by itself.
data RawDiary is Json { entries: List<json.RawJson> }

data RawEntry is Json {
  wind: Wind,
  number: MarchNumber,
  moves: List<Move>,
  points: Int?,
  pencil: json.RawJson?,
}

data RawPencil is Json { marks: List<json.RawJson>, strokes: json.RawJson? }

fn salvaged_entry(text: Str) -> Entry? {
  RawEntry { wind, number, moves, points, pencil } = try json.try_decode<RawEntry>(text)
  readable = if pencil is some(raw) { salvaged_pencil(raw.text()) } else { none }
  Entry { wind, number, moves, points, pencil: readable }
}

fn salvaged_pencil(text: Str) -> Pencil? {
  raw = try json.try_decode<RawPencil>(text)
  marks = raw.marks.filter_map(mark => json.try_decode<Mark>(mark.text()))
  strokes = if raw.strokes is some(count) { json.try_decode<Strokes>(count.text()) } else { none }
  Pencil { marks, strokes: strokes else 0 }
}

fn Diary.is_cut_short(self, wind: Wind, number: MarchNumber) -> Bool {
  // A game that was saved as it was played raises no false alarm.
  claim every game: Game {
    if game.wind == wind and game.number == number and @has_saved(game) { not result }
  }

  at = @find(wind, number) else return false
  @resume(wind, number).turns.size < @entries[at].moves.size
}

fn Diary.has_forbidden_mark(self, wind: Wind, number: MarchNumber) -> Bool {
  saved = @pencil(wind, number)
  not saved.marks.is_empty() and saved.tidied(@resume(wind, number)) != saved
}
