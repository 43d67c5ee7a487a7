// envy FOLDER [--siblings N] [--objects N] [--seed N] [--level N] [--class FILE]
import cli
import io
import system { Stdout }
import ./key
import ./options { Options }
import ./refusal { Refusal }
import ./sheet
import ./single_puzzle
import ./whole_class

// A sheet is only drawn from the values of an accepted puzzle, whose key has been drawn with the
// same names, objects, footer and pupil. If it has a second hint, that gives the puzzle's level.
claim before sheet.draw(house, values, footer, level, pupil) {
  any key.draw(keyed_house, solved, keyed_footer, keyed_pupil) returned _ {
    keyed_house == house
      and solved.values == values
      and keyed_footer == footer
      and keyed_pupil == pupil
      and (level is none or level == solved.level())
  }
}

// Printing to a closed pipe ends the program, so nothing is printed while a page is still unsaved.
claim before io.save(_, _) {
  Console.print never called and Stdout.write never called and Stdout.write_unbuffered never called
}

// No page is written in another way, which that rule wouldn't see.
claim never uses files except [io.save, io.make_folders, io.read, io.lock, io.remove]

fn run(options: Options) {
  request = options.request()
  folder = options.folder.path()
  match options.class {
    some(list) => whole_class.run(request, list, folder)
    none => single_puzzle.run(request, folder)
  }
}

fn main() -> u8 {
  options = cli.read<Options>("envy") catch e { return cli.report(e) }
  run(options) catch e {
    return match e {
      Refusal(refusal) => cli.report(cli.invalid("envy", refusal.message()))
      io.Error(failure) => io.report(1, "envy: {failure}")
    }
  }

  0
}
