"""Finds what notebook cells read and change, without running them."""
