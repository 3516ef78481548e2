test "no name has a stem that marks a real class of drug" {
  stems = "afil azepam azole caine cef cillin cort cycline dipine floxacin ide ine mab mycin nib olol one oxin parin pril profen sartan statin tidine vir"
  for medicine in Medicine.all {
    for stem in stems.words() { expect not medicine.title.lower_ascii().contains(stem) }
  }
}
