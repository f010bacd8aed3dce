// The files that the mapmaker takes away. Making one only reads the world.
import browser
import ./canoe/chart { Paddling }
import ./controls { Download }
import ./map_file { WholeMap }
import ./world { World }

pub fn offer(download: Download, world: World, paddling: Paddling) {
  match download {
    :map => {
      text = map_file.write(WholeMap.of(world, paddling))
      Files.download(
        Files.from_bytes(file_name(world.drawing.title, "json"), "application/json", text)
      )
    }
  }
}

// Some devices allow none of these in a file's name, or more than 255 bytes.
fn file_name(title: Str, extension: Str) -> Text {
  var name = ""
  for c in title.first_bytes(200).chars {
    name.push_char(if c is '/' | '\\' | ':' | '*' | '?' | '"' | '<' | '>' | '|' { '_' } else { c })
  }

  "{name}.{extension}"
}

expect file_name("Sea of Glass", "json") == "Sea of Glass.json"
expect file_name("Ys/青い港?", "svg") == "Ys_青い港_.svg"
