// Why two sizes have the same class just if they may meet.
part of classes

pub proof fn classes_follow_joins(by_size: BySize, a: DogSize?, b: DogSize?) {
  claim (by_size.class_of(a) == by_size.class_of(b)) == may_meet(by_size, a, b)
}
