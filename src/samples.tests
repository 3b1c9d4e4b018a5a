// A job that's small enough to work by hand, as its losses are proportional to the airflow.
import ./catalog
import ./network
import ./rules { Job }

pub const litres = 1_000_000

// At 100 L/s a metre loses 4 Pa in the small size and 1 Pa in the large one.
pub const catalog_text = """
  \{"sizes": [
    \{"diameter": 200, "friction": [[0, 0], [400, 16]], "bends": \{"elbow": [[0, 0], [400, 40]]},
      "damper": \{"open": [[0, 0], [400, 0]], "half": [[0, 0], [400, 160]]}},
    \{"width": 400, "height": 250, "friction": [[0, 0], [400, 4]],
      "damper": \{"open": [[0, 0], [400, 0]], "half": [[0, 0], [400, 80]]}}
  ]}
  """

// With a large main duct and small branches, each path loses the fan's 80 Pa if the damper for the
// near room is half shut.
pub const network_text = """
  \{"fan": [[0, 100], [400, 60]], "tolerance_percent": 10, "max_speed": 4, "depth": 250,
    "sections": [
      \{"name": "main", "from": "fan", "length": 10},
      \{"name": "near", "from": "main", "length": 5, "room": "Office", "airflow": 100},
      \{"name": "far", "from": "main", "length": 12.5, "bends": ["elbow"], "room": "Lab", "airflow": 100}
  ]}
  """

// The job, with each of `changes` made to the text of its network.
pub fn job_with(changes: [(Str, Str)]) -> Job {
  var text = copy network_text
  for (before, after) in changes {
    expect text.contains(before)
    text = text.replace(before, after)
  }

  Job { network: network.read(text), stock: catalog.read(catalog_text) }
}
