014000000000000101131000210  003     MILL CREEK               SR 21                                                              35271855081055065          1968    004200                               302             00120000355                              7768N                                                                                                                                                                     0874
014000000000000101131000210  003     MILL CREEK               SR 21                                                              35271855081055065          1968    004200                               302             00120000355                              7768N                                                                                                                                                                     0874
014000000000000104131000210  003     CANE CREEK               SR 21                                                              35751020081061230          1968    004200                               119             00030000091                              NNN76                                                                                                                                                                     0965
014000000000000105131000210  003     ELK RIVER                SR 21                                                              35290410081070815          1968    004200                               302             00356000355                              7768N                                                                                                                                                                     0874
