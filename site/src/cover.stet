// A serial's cover, which is drawn from its title, genre and color.
import icons { Icon }
import ../../share/serial { Genre, SerialDetails }

table emblem(genre: Genre) -> icons.Drawing {
  :adventure       => icons.compass
  :fantasy         => icons.castle
  :historical      => icons.landmark
  :horror          => icons.ghost
  :literary        => icons.feather
  :mystery         => icons.key_round
  :romance         => icons.heart
  :science_fiction => icons.orbit
}

// Screen readers skip it, since its words are always written beside it too.
pub view Cover(details: SerialDetails) {
  <div class="cover" style.background-color={details.color.hex} aria-hidden="true">
    <div>
      <Icon name={emblem(details.genre)} class="emblem"/>
      <strong>{details.title}</strong>
      <span>{details.author}</span>
    </div>
  </div>
}
