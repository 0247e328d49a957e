# Each heading starts a set of labels that are visible together.
[Fichier]
file.open pinned
file.save pinned
file.save_as
file.export
file.options
common.help

[Cotation]
dim.scale
dim.angle
dim.ok pinned
common.help
