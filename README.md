# Three Stage Telephone Switch

A TCP relay that carries each call through a modeled three-stage (Clos) switch.
