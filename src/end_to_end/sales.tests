// A sale that's saved during a run is never lost, going forward or back.
import server/scenarios { HostProcess, read_file, run_command, start_command, wait, write_file }
import ../testing/mishaps { Mishap, act_before_each_operation, most_file_operations }
import ../testing/stage { kept_in, old_tree, roll, tree_of, v1_tree, with_fleet, withdraw }

// Saves a sale just before one of the run's file operations, and then has the mishap. Returns the
// app that the store had at the time, or none if the run had ended.
fn sell_before_each_operation(process: HostProcess, mishap: Mishap) -> Text? {
  act_before_each_operation(process, most_file_operations, () => {
    write_file("f/stores/a/data/sales", "one more sale")
    app = read_file("f/stores/a/app") else panic("a store always has a tree")
    mishap.strike(process)
    app
  })
}

test "a sale that's saved at any moment of a rollout isn't lost" with scenarios {
  with_fleet("a,T,S,", () => {
    process = start_command("roll f v1 --check check")
    wait(5ms * each(0..60))
    write_file("f/stores/a/data/sales", "one more sale")
    code = process.wait_for_exit(1m)
    expect read_file("f/stores/a/data/sales") == "one more sale"
    expect code == 0 or process.stdout().contains("a was left as it was: f/stores/a/data")
  })
}

fn sell_during_rollout(check: Str, mishap: Mishap) {
  with_fleet("a,T,S,", () => {
    process = start_command("roll f v1 --check {check}")
    app_at_sale = sell_before_each_operation(process, mishap) else return
    expect run_command("recover f").exit_code == 0
    is_put_back = read_file("f/stores/a/app") == "old"
    expect is_put_back or check == "check"

    // These delete whatever was left in the spare.
    expect roll("v1", "--retry").exit_code == 0 and roll("v2").exit_code == 0
    rescued = kept_in("rescued")
    if is_put_back and app_at_sale == "one" {
      expect rescued == "1/app=one; 1/data/sales=one more sale; 1/lib/helper=helper"
      expect tree_of("a") == "app=two; data/sales=sales of a"
    } else {
      expect rescued == "" and tree_of("a") == "app=two; data/sales=one more sale"
    }
  })
}

test "a sale at any file operation of a rollout isn't lost, whatever the check says"
    with scenarios {
  set_time_limit(120s)
  sell_during_rollout(each("check", "refuse"), :nothing)
}

test "a sale in a rollout isn't lost to a signal or a kill just after it" with scenarios {
  set_time_limit(120s)
  sell_during_rollout(each("check", "refuse"), each(:signal, :kill))
}

fn sell_during_withdrawal(is_first: Bool, check: Str, mishap: Mishap) {
  with_fleet("a,T,S,", () => {
    expect (is_first or roll("v1").exit_code == 0) and roll("v2").exit_code == 0
    write_file("f/stores/a/data/sales", "since v2")
    process = start_command("withdraw f v2 --check {check}")
    app_at_sale = sell_before_each_operation(process, mishap) else return
    expect run_command("recover f").exit_code == 0
    is_rescued = app_at_sale != "two" and read_file("f/stores/a/app") == "two"

    // Once the tree has changed, the version stands withdrawn.
    if app_at_sale != "two" { expect roll("v2").exit_code == 1 }

    expect withdraw("v2").exit_code == 0
    tree = if is_first { old_tree("a") } else { v1_tree("a") }
    expect tree_of("a")
      == tree.replace("sales of a", if is_rescued { "since v2" } else { "one more sale" })
    expect read_file("f/.waves/stores/a/rescued/1/data/sales")
      == if is_rescued { "one more sale" } else { none }
  })
}

test "a sale at any file operation of a withdrawal isn't lost" with scenarios {
  set_time_limit(120s)
  sell_during_withdrawal(false, each("check", "refuse"), :nothing)
}

test "a sale in a withdrawal isn't lost to a signal, a kill or a power cut just after it"
    with scenarios {
  set_time_limit(120s)
  sell_during_withdrawal(false, "check", each(:signal, :kill, :power_cut))
}

test "a sale isn't lost to a power cut on the way back from a first release" with scenarios {
  set_time_limit(120s)
  sell_during_withdrawal(true, "check", :power_cut)
}
