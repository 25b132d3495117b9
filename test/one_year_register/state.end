
4114858715 1833 6 2 1634
