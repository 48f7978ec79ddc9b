import random
import ./plain_writer { Contents }

test "sections make the same block as the plain writer" (groups: List<[Patch; 2]>, seed: Int) {
  var rng = random.new(seed), sections = List<Section>()
  var contents = Contents { neutral: [[1.0, 2.0, 3.0]], expression_count: 70, mirror_axis: :y }
  for group in groups {
    var section = Section(), tile = Tile { vertices: [0], references: [] }
    var plain_tile = plain_writer.Tile { vertices: [0], references: [] }
    var expressions: List<u16> = [0, 1, 2, 63, 64, 69]
    rng.shuffle(edit expressions)
    for index, added in group {
      number = section.add_patch(added, expressions[2 * index])
      for is_mirrored in [false, true] {
        expression = expressions[2 * index + Int(is_mirrored)]
        tile.references.push(Reference { patch: number, expression, is_mirrored })
        plain_tile.references.push(plain_writer.Reference {
          patch: contents.patches.size,
          expression,
          is_mirrored,
        })
      }

      contents.patches.push(added)
    }

    section.add_tile(Tile { vertices: [0], references: [] })
    section.add_tile(tile)
    sections.push(section)
    contents.tiles.push(plain_tile)
  }

  contents.links =
    List.filled_by(rng.below(3), index => Link { vertex: u32(index + 1), original: 0 })
  contents.cutoff = each(F32(0), 0.25)
  expect write(contents.neutral, 70, :y, sections, contents.links, contents.cutoff)
    == plain_writer.write(contents)
}
