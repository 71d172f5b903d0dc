// What would change how a shape looks, and can't be drawn.

// A clip-path or a mask can only hide parts of a shape. An origin can move it anywhere.
pub table Effect | description: Str                      | moves_shape: Bool {
  origin         | "a transform with a transform-origin" | true
  clip_path      | "a clip-path"                         | false
  mask           | "a mask"                              | false
}

// Which of an element's effect and its groups' counts. One that moves the shape refuses all that
// the others would, and more, so it wins. Otherwise the innermost does.
pub fn choose(own: Effect?, inherited: Effect?) -> Effect? {
  if inherited?.moves_shape == true { inherited } else { own else inherited }
}
