// The files that the mapmaker takes away. Making one only reads the world.
import browser
import worker
import ./canoe/conditions { Paddling }
import ./controls { Download }
import ./map_file { WholeMap }
import ./print/sheet
import ./print/snapshot { Snapshot }
import ./world { World }

pub fn offer(download: Download, world: World, paddling: Paddling) {
  match download {
    :map => {
      text = map_file.write(WholeMap.of(world, paddling))
      hand_over(file_name(world.drawing.title, "json"), "application/json", text)
    }
    :chart => print_chart(Snapshot.of(world, paddling))
  }
}

// It takes longer than a frame, so it's done in a worker unless the page can't load one.
pub action print_chart(snapshot: Snapshot) {
  queue if running

  picture = (await worker.run(() => sheet.draw(snapshot))) else sheet.draw(snapshot)
  hand_over(file_name(snapshot.drawing.title, "svg"), "image/svg+xml", picture)
}

fn hand_over(name: Str, content_type: Str, text: Str) {
  Files.download(Files.from_bytes(name, content_type, text))
}

// Some devices allow none of these in a file's name, or more than 255 bytes.
fn file_name(title: Str, extension: Str) -> Text {
  var name = ""
  for c in title.first_bytes(200).chars {
    name.push_char(if c is '/' | '\\' | ':' | '*' | '?' | '"' | '<' | '>' | '|' { '_' } else { c })
  }

  "{name}.{extension}"
}

expect file_name("Sea of Glass", "json") == "Sea of Glass.json"
expect file_name("Ys/青い港?", "svg") == "Ys_青い港_.svg"
