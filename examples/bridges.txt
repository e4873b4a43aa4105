014000000000000101131000210  003     MILL CREEK               SR 21                                                                                         1968    004200                               302                  000355                              7768N                                                                                                                                                                     0874
014000000000000102131000210  003     DRY BRANCH               SR 21                                                                                         1968    004200                               119                  000073                              6NN7N                                                                                                                                                                     0912
014000000000000103131000210  003     BEAR CREEK               SR 21
014000000000000104131000210  003     CANE CREEK               SR 21                                                                                         1968    004200                               119                  000091                              NNN76                                                                                                                                                                     0965
