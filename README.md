# Festival Ground Plan

A TCP server on which organizers lay out one festival field together.
