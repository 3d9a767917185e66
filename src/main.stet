// The sitestore command: its arguments, what it prints and its exit codes.
import cli
import io
import printf
import ./catalogs { Name, NameError, Point, Site }
import ./stores { StoreError }

// Keeps hosted sites as stacks of immutable layers. A NAME is a SITE or a SITE@POINT.
data Arguments { store: cli.File, command: Command }

type Command =
  | init                        // make an empty store
  | create(site: Site, Create)  // start a site
  | save(point: Point)          // save a restore point, named SITE@POINT
  | restore(point: Point)       // put a site back as it was at SITE@POINT
  | drop(name: Name)            // forget a site or a restore point
  | sites                       // list the sites and restore points, each with its depth

data Create {
  from: Name?,  // start with the layers of this site or restore point
}

Arguments is cli.Cli { store as "STORE", command as "COMMAND" }
Create is cli.Cli { from as "--from NAME" }

fn run(path: Path, command: Command) {
  match command {
    :init => stores.init(path)
    :create(site, options) =>
      stores.change(path, (edit store) => store.catalog.create(site, options.from))
    :save(point) => stores.change(path, (edit store) => store.catalog.save_point(point))
    :restore(point) => stores.change(path, (edit store) => store.catalog.restore(point))
    :drop(name) => stores.change(path, (edit store) => store.catalog.drop(name))
    :sites => stores.read(path, (edit store) => print_sites(store.catalog))
  }
}

fn print_sites(catalog: catalogs.Catalog) {
  for name in catalog.stacks.keys().sorted() { print("{name} {catalog.stacks[name].size}") }
}

// Customers choose the names of their files, and a name mustn't pass for two lines.
fn print(line: Str) { Console.print(printf.replace_control_chars(line)) }

// The exit codes. A wrong command line exits with 2.
const refused: u8 = 1
const disk_trouble: u8 = 3

fn report(code: u8, message: LogLine) -> u8 { io.report(code, "sitestore: {message}") }

fn main() -> u8 {
  arguments = cli.read<Arguments>("sitestore") catch e { return cli.report(e) }
  run(arguments.store.path(), arguments.command) catch e {
    return match e {
      NameError(:unknown(name)) => report(refused, "no such site or restore point: {name}")
      NameError(:taken(name)) => report(refused, "the name {name} is taken")
      NameError(:has_points(site)) =>
        report(refused, "a dropped site named {site} still has restore points")
      StoreError(:not_a_store) => report(refused, "that folder has no catalog, so isn't a store")
      StoreError(:not_empty) => report(refused, "a new store needs an empty folder")
      StoreError(:damaged_catalog) => report(disk_trouble, "the catalog is damaged")
      io.Error(failure) => report(disk_trouble, "{failure}")
    }
  }

  0
}
