// Steps that the proofs in sfq.stet use.

part of sfq
