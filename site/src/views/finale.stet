// What takes the podium's place once every page is back.
import ../library
import ../rules/game { stars }

pub view Finale(children: view()) {
  live game = library.game
  live cues = @game.cue_count().with_noun("cue", "cues")
  live misses = @game.miss_count().with_noun("miss", "misses")
  live points = @game.points().with_noun("point", "points")

  <div class="finale">
    <span class="award"><Stars count={stars(@game.points(), @game.wind)}/></span>
    <p role="status">
      <strong>"Bravo! {@game.march.title} is whole again."</strong>
      " "
      <span class="result">
        "It took {@cues} and {@misses}, for {@points} against a par of {@game.wind.par}."
      </span>
    </p>
    children()
  </div>
}

pub view Stars(count: Int) {
  <span class="stars" role="img" aria-label="{count} of 3 stars">
    "{"★".repeat(count)}{"☆".repeat(3 - count)}"
  </span>
}
