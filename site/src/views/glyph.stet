// A line drawing of each image, in a square of 48 units.
import ../rules/phrase { Image }

pub table strokes(image: Image) -> Str {
  :heron   => "M13 9 3 11.5l10 .5M13 9c1-4 7-4 7 1 0 4-5 6-5 11s4 8 10 9l17 2c-4-8-11-13-18-12-2 0-4 1-5 3M25 30v14m-4 0h7M30 31l3 6-8 1M19 7l7-1"
  :lantern => "M24 3v6M18 9h12v3H18zM18 12c-9 4-9 20 0 24h12c9-4 9-20 0-24M18 36v3h12v-3M24 39v6M12 20q12 3 24 0M12 28q12 3 24 0"
  :moth    => "M24 16v20M24 16c-1-4-4-7-8-8M24 16c1-4 4-7 8-8M24 20C17 13 7 13 3 17c1 7 8 11 21 9-8 1-14 4-13 10 4 4 11 1 13-6M24 20c7-7 17-7 21-3-1 7-8 11-21 9 8 1 14 4 13 10-4 4-11 1-13-6M12 20h2M34 20h2"
  :bridge  => "M3 31q21-20 42 0M3 23q21-20 42 0M3 20v14M45 20v14M13.5 15.5v8M24 13v8M34.5 15.5v8M11 35q13-14 26 0M8 41q4-2 8 0t8 0 8 0 8 0"
  :pine    => "M22 44c4-8-4-12 0-19 2-4 3-7 2-12M14 13q3-8 10-8t10 8zM3 26q2-7 8-7t8 7zM27 30q3-7 9-7t9 7zM22 32q-7 0-10-6M23 36q8 0 12-6M15 44h16"
  :bell    => "M21 9c0-6 6-6 6 0M11 38c3-5 2-12 3-19 1-7 5-10 10-10s9 3 10 10c1 7 0 14 3 19zM13 32h22M14 20h20M24 38v5M7 18q-3 6 0 12M41 18q3 6 0 12"
  :plum    => "M18 16a7.5 7.5 0 1 1 12 0 7.5 7.5 0 1 1 3.5 11A7.5 7.5 0 1 1 24 34a7.5 7.5 0 1 1-9.5-7A7.5 7.5 0 1 1 18 16M24 24v-9M24 24l8-3M24 24l5 7M24 24l-5 7M24 24l-8-3"
  :frost   => "M24 4v40M7 14l34 20M7 34l34-20M19 8l5 5 5-5M19 40l5-5 5 5M8 20l6.5-1.5L13 12M40 28l-6.5 1.5L35 36M8 28l6.5 1.5L13 36M40 20l-6.5-1.5L35 12"
  :boat    => "M3 25q21 6 42 0l-8 10H11zM13 27c0-13 17-13 17 1M35 27l7-19M8 41q4-2 8 0t8 0 8 0 8 0"
  :fox     => "M8 6l11 9h10l11-9 2 20-18 16L6 26zM6 26q13 1 18 16 5-15 18-16M15 23l4 2M33 23l-4 2M12 14l1 4M36 14l-1 4"
}

pub view Glyph(image: Image) {
  <svg class="drawing" viewBox="0 0 48 48" aria-hidden="true"><path d={strokes(image)}/></svg>
}
