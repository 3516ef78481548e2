// Recognizes real medicines, for the tests that keep them off the page. These are common ones,
// listed from memory and not from a register. This file is never part of the page.

const generic_names = """
  acetaminophen acetazolamide acetylcysteine acyclovir adenosine adrenaline albumin albuterol
  alendronate allopurinol alprazolam alteplase amikacin aminophylline amiodarone amitriptyline
  amlodipine amoxicillin amphetamine amphotericin ampicillin apixaban aripiprazole aspirin
  atenolol atorvastatin atropine azithromycin bacitracin baclofen benztropine bisacodyl budesonide
  bumetanide buprenorphine bupropion buspirone caffeine calcitriol calcium carbamazepine carbidopa
  carvedilol cefazolin cefepime ceftriaxone celecoxib cephalexin cetirizine chlorhexidine
  chlorpromazine ciprofloxacin cisplatin citalopram clindamycin clonazepam clonidine clopidogrel
  clozapine codeine colchicine cyclobenzaprine cyclophosphamide cyclosporine dabigatran
  desmopressin dexamethasone dexmedetomidine dextromethorphan dextrose diazepam diclofenac digoxin
  diltiazem diphenhydramine dobutamine docusate donepezil dopamine doxorubicin doxycycline
  duloxetine enalapril enoxaparin ephedrine epinephrine epoetin escitalopram estradiol etomidate
  ezetimibe famotidine fentanyl filgrastim finasteride fluconazole flumazenil fluorouracil
  fluoxetine fluticasone furosemide gabapentin gentamicin glipizide glucagon glyburide guaifenesin
  haloperidol heparin hydralazine hydrochlorothiazide hydrocodone hydrocortisone hydromorphone
  hydroxyzine ibuprofen indomethacin insulin ipratropium isoniazid isosorbide ivermectin ketamine
  ketorolac labetalol lactulose lamotrigine levetiracetam levodopa levothyroxine lidocaine
  linezolid lisinopril lithium loperamide loratadine lorazepam losartan magnesium mannitol
  meclizine melatonin meloxicam meperidine meropenem metformin methadone methotrexate
  methylphenidate metoclopramide metoprolol metronidazole midazolam milrinone mirtazapine
  misoprostol montelukast morphine naloxone naltrexone naproxen neostigmine nicotine nifedipine
  nitrofurantoin nitroglycerin nitroprusside norepinephrine nystatin octreotide olanzapine
  omeprazole ondansetron oxybutynin oxycodone oxytocin paclitaxel pantoprazole paracetamol
  penicillin phenobarbital phenylephrine phenytoin potassium prednisolone prednisone pregabalin
  procainamide progesterone promethazine propofol propranolol protamine quetiapine quinine
  rifampin risperidone rocuronium salbutamol saline scopolamine semaglutide senna sertraline
  sildenafil spironolactone succinylcholine sucralfate tacrolimus tamoxifen tamsulosin terbutaline
  testosterone theophylline thiamine topiramate tramadol trazodone trimethoprim valproate
  vancomycin vasopressin venlafaxine verapamil vincristine warfarin zidovudine zolpidem
  """

const brand_names = """
  abilify adderall advair advil aldactone aleve allegra ambien amoxil ancef aricept ativan
  atrovent augmentin bactrim benadryl bumex cardizem celebrex celexa cialis cipro claritin cleocin
  colace compazine cordarone coreg coumadin cozaar crestor cymbalta decadron demerol depakote
  diflucan dilantin dilaudid diovan diprivan dulcolax duragesic effexor eliquis enbrel epipen
  epogen excedrin flagyl flexeril flomax flonase fosamax glucophage haldol humalog humira humulin
  imodium inderal januvia jardiance keflex keppra keytruda klonopin lamictal lanoxin lantus lasix
  levaquin levemir levophed lexapro lipitor lopressor lovenox lyrica maalox medrol miralax motrin
  mounjaro mucinex naprosyn narcan neurontin nexium norco norvasc novolin novolog nurofen nyquil
  oxycontin ozempic panadol paxil paxlovid pepcid percocet phenergan pitocin plavix pradaxa
  precedex prevacid prilosec protonix prozac reglan remicade risperdal ritalin robitussin rocephin
  seroquel singulair suboxone sudafed synthroid tamiflu tegretol tenormin toradol tylenol ultram
  valium valtrex vancocin vasotec ventolin versed viagra vicodin voltaren wegovy wellbutrin xanax
  xarelto zantac zestril zithromax zocor zofran zoloft zosyn zovirax zyprexa zyrtec zyvox
  """

// Endings that mark a class of drug, and hardly any other word.
const class_endings = """
  afil asone azepam azolam azole azosin barbital caine cillin codone coxib curonium cycline dipine
  dronate floxacin formin gliflozin gliptin glutide isone lukast mab micin morphone mycin olol
  olone oxetine oxin parin penem platin pril profen rubicin sartan semide setron statin terol
  thiazide tidine tinib triptan triptyline vir xaban
  """

pub const real_names: List<Text> = words_in("{generic_names} {brand_names}")

// The runs of letters in a text, in lower case.
fn words_in(text: [u8]) -> List<Text> {
  spaced = text.lower_ascii().map(c => if c is 'a'..='z' { c } else { ' ' }).utf8_lossy()
  spaced.words().list().map(word => Text(word))
}

pub fn real_medicines_in(text: [u8]) -> List<Text> {
  (names, endings) = (Set.of(real_names), words_in(class_endings))
  words_in(text).filter(word => {
    singular = word.strip_suffix("s") else word
    names.has(word) or names.has(singular) or endings.any(ending => singular.ends_with(ending))
  })
}

test "a real medicine is found, however it's set in a sentence" {
  expect real_medicines_in("Aspirin, WARFARIN/insulin (Metformin); fentanyl_patch or two Tylenols.")
    == ["aspirin", "warfarin", "insulin", "metformin", "fentanyl", "tylenols"]
}

test "one that isn't listed is found by its class" {
  expect real_medicines_in("This medicine is nadolol, and it's given alone.") == ["nadolol"]
}
