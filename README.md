# vcache

A mapping layer that keeps a virtually indexed cache correct when one physical page has several
addresses, and puts off flushes until they're needed.
