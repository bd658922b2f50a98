# files: legacy/drillhole
