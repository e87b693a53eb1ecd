// A test with generated inputs also gets generated results from Random, which often repeat. Chunks
// would then share ids, and `retained` would be too low. Such a test should say `with chunkchain`.

import clock { FakeRandom }

with Random = FakeRandom.new()
