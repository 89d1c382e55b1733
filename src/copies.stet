// Refuses a copy of a file of points, which would have each of them counted twice.
//
// To read every file again would take nearly as long as the survey. So each step looks further into
// just the files that the steps before it couldn't tell apart.
import cli
import cores
import io
import system
import xxh
import ./problem { Problem }
import ./survey { Contents, Tile }

// Copies have the same likeness, and other files seldom do.
data Likeness { size: Int, contents: Contents, hash: u64 = 0 }

// `file` is a position in the list of files.
data Suspect { file: Size, likeness: Likeness }

pub fn refuse_copies(files: [cli.File], stats: [io.Stat], tiles: [Tile]) {
  var suspects = List<Suspect>()
  for file, tile in tiles {
    likeness = Likeness { size: stats[file].size, contents: tile.contents }
    if tile.contents.has_points() { suspects.push(Suspect { file, likeness }) }
  }

  for reach in [4096, system.no_limit] {
    suspects = cores.map(only_alike(suspects), suspect => {
      hash = hash_of_ends(io.open(files[suspect.file].path()), reach)
      Suspect { ..suspect, likeness: Likeness { ..suspect.likeness, hash } }
    })
  }

  var passed = Map<Likeness, List<Size>>()
  for suspect in suspects {
    later = files[suspect.file]
    edit alike = passed.get_or_insert(suspect.likeness, [])
    for earlier in alike {
      if have_same_bytes(io.open(files[earlier].path()), io.open(later.path())) {
        fail Problem("it's a copy of {files[earlier].text()}").at(later.text())
      }
    }

    alike.push(suspect.file)
  }
}

fn only_alike(suspects: [Suspect]) -> List<Suspect> {
  var counts = Map<Likeness, Int>()
  for suspect in suspects { counts.increment(suspect.likeness) }
  suspects.filter(suspect => counts.get(suspect.likeness) != 1)
}

// Reads `reach` bytes from each end, or until they meet.
fn hash_of_ends(file: io.File, reach: Size) -> u64 {
  size = file.size()
  count = min(reach, size.ceil_div(2))
  var hash = xxh.Xxh64()
  for at in [0, size - count] { file.read_with(at, count, chunk => hash.add(chunk)) }
  hash.digest()
}

const read_size = 1 << 18

fn have_same_bytes(a: io.File, b: io.File) -> Bool {
  size = a.size()
  if b.size() != size { return false }

  for at in 0..size by read_size {
    count = min(read_size, size - at)
    bytes = a.read_exact(at, count) else fail a.error(:changed)
    if b.read_exact(at, count) != bytes { return false }
  }

  true
}
