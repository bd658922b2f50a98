"""The old way of summarizing a drillhole: clean the sample table, then grow stretches greedily."""
