// Saves a plan as a folder. The folder is replaced whole, so an order from an earlier run can't be
// mistaken for part of this one.
import file_trees
import io
import system
import time { Date }
import ./inputs
import ./orders
import ./plan { Plan }
import ./sheets

const summary_name = "galley-summary.txt"

pub data ForeignFile { name: Text }
pub data SentFolder {}

pub fn save(plan: Plan, folder: Path, input: Path) {
  // The folder is only replaced once it's been found to hold nothing of the cook's.
  claim before file_trees.save_tree_with(target, _, _) { check_replaceable(target) returned _ }
  claim before file_trees.save_tree_with(target, _, _) {
    inputs.is_sent_folder(target, input) returned false
  }

  claim never uses files except [
    files.read,
    file_trees.save_tree_with,
    file_trees.TreeWriter.add_file,
  ]
  claim if succeeds { file_trees.save_tree_with returned _ }

  if inputs.is_sent_folder(folder, input) { fail SentFolder {} }
  check_replaceable(folder)
  options = system.TreeOptions {
    max_total_bytes: Size.largest(),
    max_entries: Size.largest(),
    mode: 0o666,
    replace_target: true,
  }

  file_trees.save_tree_with(folder, options, tree => {
    tree.add_file(summary_name, add => add(orders.summary(plan)))
    for order in plan.orders {
      tree.add_file("order-{order.boat.date}.csv", add => add(orders.order_form(plan, order)))
    }

    for day in plan.services.chunks_by(service => service.meal.date) {
      tree.add_file("kitchen-{day[0].meal.date}.txt", add => add(sheets.kitchen_sheet(plan, day)))
    }

    // A large plan takes seconds to write, and the cook may have saved something meanwhile.
    check_replaceable(folder)
  })
}

// Fails unless the folder is missing or empty, or holds an earlier plan and nothing else.
fn check_replaceable(folder: Path) {
  claim if succeeds {
    io.list failed io.Error { reason: :missing, .. } or any io.list(listed) returned entries {
      listed == folder
        and (entries.is_empty() or entries.any(entry => entry.name == summary_name))
        and every entry in entries { entry.stat.kind is :file and is_plan_file(entry.name) }
    }
  }

  entries = io.list(folder) catch io.Error { reason: :missing, .. } { return }
  is_plan = entries.any(entry => entry.name == summary_name)
  for at, entry in entries {
    invariant every seen in entries[..at] {
      is_plan and seen.stat.kind is :file and is_plan_file(seen.name)
    }

    if not is_plan or entry.stat.kind is not :file or not is_plan_file(entry.name) {
      fail ForeignFile { name: entry.name }
    }
  }
}

fn is_plan_file(name: Str) -> Bool {
  name == summary_name
    or date_between("kitchen-", name, ".txt") is not none
    or date_between("order-", name, ".csv") is not none
}

fn date_between(prefix: Str, name: Str, suffix: Str) -> Date? {
  Date.parse(try (try name.strip_prefix(prefix)).strip_suffix(suffix))
}
