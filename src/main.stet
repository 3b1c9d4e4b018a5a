// ductsize NETWORK CATALOG
import cli
import io
import system
import ./catalog
import ./input { Invalid }
import ./network
import ./rules { Job }

// Picks stock duct sizes and damper settings, so that every room gets its airflow within the limits
// on air speed, ceiling depth and fan pressure.
data Options {
  network: cli.File,  // the fan, the sections and the rooms, in JSON
  catalog: cli.File,  // the stock sizes and their loss tables, in JSON
}

Options is cli.Cli { network as "NETWORK", catalog as "CATALOG" }

fn read_file<T: Owned>(file: cli.File, parse: fn(Str) -> T fails Invalid) -> T {
  text = io.read_text(file.path()) catch e { fail Invalid { message: "{e.unquoted()}" } }
  parse(text) catch e { fail Invalid { message: "{file.text()}: {e.message}" } }
}

fn read_job(options: Options) -> Job {
  Job {
    network: read_file(options.network, text => network.read(text)),
    stock: read_file(options.catalog, text => catalog.read(text)),
  }
}

fn main() -> u8 {
  options = cli.read<Options>("ductsize") catch e { return cli.report(e) }
  _ = read_job(options) catch e {
    return io.report(2, "ductsize: {system.unquoted_line(e.message)}")
  }

  0
}
