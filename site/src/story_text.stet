// An episode's text, set as it would be in a book.
import ../../share/episode { is_scene_break, paragraphs }

pub view StoryText(body: Str) {
  <div class="story">
    for i, paragraph in paragraphs(body) key i {
      if is_scene_break(paragraph) { <hr/> } else { <p>{paragraph}</p> }
    }
  </div>
}
