// A policy that has just chosen this layer, for tests that would rather not steer it with reports.
pub fn choosing(choice: Layer) -> Policy { Policy { choice } }
