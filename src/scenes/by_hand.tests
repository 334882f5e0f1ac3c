// What the scenes share, to reach the database behind the server's back.
import sql
import server/db
import server/scenarios { wait }
import server/test_db

// Sends a statement behind the server's back, and returns true if the database took it.
pub fn write_by_hand(statement: Sql) -> Bool {
  with db.Pool = db.new_pool(), db.Db = test_db.of_scene() {
    _ = db.execute(db.unchecked(statement)) catch _ { return false }
  }

  true
}

// Keeps the locks that `statement` takes. It's sent each second, since an idle transaction is
// ended.
pub fn hold(statement: Sql, time: Duration) {
  with db.Pool = db.new_pool(), db.Db = test_db.of_scene() {
    db.transaction_no_retry(tx => {
      for _ in 0..time.seconds() {
        _ = tx.execute_and_count(db.unchecked(statement))
        wait(1s)
      }
    })
  }
}

// Keeps every version busy, as a long copy would.
pub fn keep_busy(time: Duration) { hold("select 1 from timetable_version for update", time) }

// Plays a second server, whose edit doesn't go through this one's queues. It takes `lock`, adds a
// train to version 1 that's at YRK's platform 4 from 23:55 to 23:58, and commits after two seconds.
pub fn add_train_on_another_server(number: Int, lock: Sql) {
  with db.Pool = db.new_pool(), db.Db = test_db.of_scene() {
    db.transaction_no_retry(tx => {
      tx.execute(db.unchecked(lock))
      tx.execute(db.unchecked("insert into train values (1, {number})"))
      _ = tx.execute_and_count(
        db.unchecked("insert into train_call values (1, {number}, 1, 'YRK', '4', '23:55', '23:58')")
      )
      wait(2s)
    })
  }
}
